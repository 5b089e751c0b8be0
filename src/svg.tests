import ./helpers { design_of }

const hut = "block hut width 40 height 30 depth 20\n"

fn cuts(text: Str) -> List<Text> {
  lines_path(design_of(text), :cut).split('M').map(cut => Text(cut.trim()))
}

// The cuts that a window of this shape adds.
fn outline(shape: Str) -> List<Text> {
  plain = cuts(hut)
  cuts("{hut}window on hut up 4 width 10 height 14 {shape}").filter(cut => not plain.has(cut))
}

test "each shape of window is cut as a closed outline" {
  expect outline("square") == ["-5,2 L5,2", "-5,16 L5,16", "-5,2 L-5,16", "5,2 L5,16"]
  expect outline("arched") == ["-5,7 A5,5 0 0 1 5,7", "-5,16 L5,16", "-5,7 L-5,16", "5,7 L5,16"]
  expect outline("pointed")
    == ["-5,10 A10,10 0 0 1 0,2 A10,10 0 0 1 5,10", "-5,16 L5,16", "-5,10 L-5,16", "5,10 L5,16"]
  expect outline("round") == ["-5,9 A5,7 0 0 1 5,9 A5,7 0 0 1 -5,9"]
}
