import ./helpers { design_of }
import ./summary

const hall = "block hall width 60 height 30 depth 30\n"

test "a block is braced by a base that's wider than it is" {
  planned = design_of(
    hall + """
      block tower on hall width 30 height 20 depth 20
      block spire on tower width 10 height 20 depth 10
      block porch width 20 height 10 depth 40
      """
  )
  expect planned.loose_blocks == []
}

test "steps of the same width are made, with a note that they're loose" {
  planned = design_of(hall + "block step width 60 height 10 depth 40")
  expect summary.describe(planned).last()
    == `Only their creases keep these square, so fold them firmly: "hall", "step"`
}
