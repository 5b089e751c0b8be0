import ./helpers { refusals }

// In the closed card, each curve's center is 50 mm from the middle and 50 mm from the spine. So it
// runs through (80, 90) and (90, 80).
const rounded = "corners 50"

fn sticks_out(what: Str, excess: Str) -> Text {
  "{what} would stick {excess} mm out of the closed card at a corner: move it, or round the corners less"
}

test "a block may reach a rounded corner of the closed card, but not pass it" {
  tower = "block tower x {each("70", "-70", "70 mirrored")} width 20 depth 40"
  expect refusals("{tower} height 50", rounded) == []
  expect refusals("{tower} height 50.01", rounded) == [sticks_out(`block "tower"`, "0.009")]
  expect refusals("{tower} height 60") == []
}

test "a block at the card's side or end has to stop where the curve begins" {
  (fitting, larger) = each(
    ("x 90 width 20 height 30 depth 20", "x 90 width 20 height 30.01 depth 20"),
    ("width 100 height 60 depth 40", "width 100.01 height 60 depth 40"),
  )
  expect refusals("block hall {fitting}", rounded) == []
  expect refusals("block hall {larger}", rounded) == [sticks_out(`block "hall"`, "0.001")]
}

test "a block that's outside the square card too is told that once" {
  expect refusals("block tower x 70 width 20 height 70 depth 40", rounded)
    == [`block "tower" would stick 10 mm out of the closed card: make it lower or shallower`]
}

test "a roof may reach a rounded corner with its true shape, but not pass it" {
  (roof, height, excess) = each(
    ("x 75 width 10 square", 30, "0.009"),
    ("x 80 width 10 gable", 30, "0.009"),
    ("x 74 width 20 dome", 32, "0.009"),
  )
  scene = "block hall width 180 height 20 depth 40\nroof on hall {roof} {each("", "mirrored")}"
  expect refusals("{scene} height {height}", rounded) == []
  expect refusals("{scene} height {height}.01", rounded) == [sticks_out(`a roof on "hall"`, excess)]
}

test "a roof that's very far off the card is refused like any other" {
  var scene = "block b0 width 1 height 0.01 depth 60\n"
  for i in 1..=400 {
    scene += "block b{i} on b{i - 1} x 10000 width 1 height 0.01 depth 60\n"
  }

  expect refusals(scene + "roof on b400 width 1 height 1", rounded)
    .has(`block "b400" would stick 3999900.5 mm out of the side of the card`)
}
