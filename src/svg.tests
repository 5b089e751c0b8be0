import ./helpers { design_of, hall, hut }

fn cuts(text: Str) -> List<Text> {
  lines_path(design_of(text), :cut).split('M').map(cut => Text(cut.trim()))
}

// The cuts that a window of this shape adds.
fn outline(shape: Str) -> List<Text> {
  plain = cuts(hut)
  cuts("{hut}window on hut up 4 width 10 height 14 {shape}").filter(cut => not plain.has(cut))
}

test "each shape of window is cut as a closed outline" {
  expect outline("square") == ["-5,2 L5,2", "-5,16 L5,16", "-5,2 L-5,16", "5,2 L5,16"]
  expect outline("arched") == ["-5,7 A5,5 0 0 1 5,7", "-5,16 L5,16", "-5,7 L-5,16", "5,7 L5,16"]
  expect outline("pointed")
    == ["-5,10 A10,10 0 0 1 0,2 A10,10 0 0 1 5,10", "-5,16 L5,16", "-5,10 L-5,16", "5,10 L5,16"]
  expect outline("round") == ["-5,9 A5,7 0 0 1 5,9 A5,7 0 0 1 -5,9"]
}

// The cuts that a roof adds.
fn roof_cuts(settings: Str) -> List<Text> {
  plain = cuts(hut)
  cuts("{hut}roof on hut width 20 {settings}").filter(cut => not plain.has(cut))
}

test roof_cuts {
  "height 15"      => ["-10,-10 L0,-25 L10,-10"]
  "height 10 dome" => ["-10,-10 A10,10 0 0 1 10,-10"]
  "height 15 dome" => ["-10,-15 A10,10 0 0 1 10,-15", "-10,-15 L-10,-10", "10,-15 L10,-10"]
}

test "the outward fold runs only outside a gable" {
  planned = design_of(hall + "roof on hall width 40 height 15")
  expect lines_path(planned, :cut).starts_with("M-20,-10 L0,-25 L20,-10 M")
  expect lines_path(planned, :outward) == "M-30,-10 L-20,-10 M20,-10 L30,-10"
}
