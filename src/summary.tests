import ./helpers { design_of }

test "a notch in the side of the sheet adds just its own three cuts" {
  planned = design_of("""
    block hut x 80 width 40 height 30 depth 20
    window on hut x 15 up 5 width 10 height 5
    """)
  expect describe(planned)[1] == "4 cuts, 1 outward and 3 inward folds"
}
