import ./helpers { design_of }

fn outline(text: Str) -> List<(Mm, Mm, Int)> {
  design_of(text).strips.map(strip => (strip.left, strip.right, strip.profile.faces.size))
}

test "a card with no blocks is one strip" { expect outline("") == [(-100, 100, 2)] }

test "a strip ends at each side of a block" {
  expect outline("""
    block hall x 70 width 60 height 40 depth 30
    block tower on hall width 10 height 20 depth 10
    """)
    == [(-100, 40, 2), (40, 65, 4), (65, 75, 6), (75, 100, 4)]
}
