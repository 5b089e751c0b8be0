import ./helpers { design_of_scene, hut, refusals }

test "the bar between two windows may be as thin as the limit, and no thinner" {
  windows = hut + "window on hut up 5 width 10 height 10 across 2"
  expect refusals("{windows} gap 2") == []
  expect refusals("{windows} gap 1.98")
    == [`the front of "hut" is too thin at x -0.99, 15 mm up: 1.98 mm, where it needs 2`]
}

test "the card sets the limit" {
  scene = "card width 100 height 100 thinnest 1\nblock post width 1 height 9 depth 9"
  expect design_of_scene(scene).strips.size == 3
}

test "a window can't be too near a fold" {
  expect refusals(hut + "window on hut up 1 width 10 height 10")
    == [`the front of "hut" is too thin at x -5, 1 mm up: 1 mm, where it needs 2`]
}

test "a step can't be too shallow to fold" {
  expect refusals(hut + "block sill width 10 height 10 depth 21")
    == [`the top of "sill" is too thin at x -5, 20 mm out: 1 mm, where it needs 2`]
}

test "blocks that nearly touch leave a sliver of wall and floor" {
  expect refusals("block twin x 10.5 width 20 height 10 depth 10 mirrored") == [
    "the wall is too thin at x -0.5, 10 mm up: 1 mm, where it needs 2",
    "the floor is too thin at x -0.5, 0 mm out: 1 mm, where it needs 2",
  ]
}

test "paper is measured diagonally between the corners of windows" {
  (x, corner) = each(("10.9", "5.9"), ("-10.9", "-5.9"))
  first = hut + "window on hut up 5 width 10 height 5\n"
  expect refusals(first + "window on hut x {x} up 11.2 width 10 height 5")
    == ["the front of \"hut\" is too thin at x {corner}, 11.2 mm up: 1.5 mm, where it needs 2"]
  expect refusals(first + "window on hut x {x} up 11.8 width 10 height 5") == []
}

test "windows that meet at a corner leave no neck there" {
  first = hut + "window on hut x -5 up 5 width 10 height 5\n"
  expect refusals(first + "window on hut x 5 up 10 width 10 height 5") == []
}

test "a wide roof can't hang by a short fold" {
  porch = hut + "block porch width 10 height 10 depth 30\n"
  expect refusals(porch + "window on hut x 1 up 10 width 10 height 5")
    == [`the top of "porch" is too thin at x -5, 20 mm out: 1 mm, where it needs 2`]
}

test "a curve can't touch a fold, an edge or another window" {
  window = each(
    "up 20 arched",
    "x 15 pointed",
    "up 0 round",
    "up 5 x 5 round mirrored",
    "up 5 arched\nwindow on hut up 15 width 4 height 4",
    "up 5 round\nwindow on hut up 8 width 4 height 4",
  )
  expect refusals("{hut}window on hut width 10 height 10 {window}")
    == ["a curved window from line 3 touches a cut or a fold, which leaves paper too thin"]
}

test "of two curves that touch, only the later one is named" {
  window = "window on hut up 5 width 10 height 10 round x"
  expect refusals("{hut}{window} -5\n{window} 5")
    == ["a curved window from line 4 touches a cut or a fold, which leaves paper too thin"]
}

test "the paper over an arch is measured from its crown" {
  door = "{hut}window on hut width 10 {each("arched", "pointed")}"
  expect refusals("{door} height 28") == []
  expect refusals("{door} height 29")
    == [`the front of "hut" is too thin at x -5, 30 mm up: 1 mm, where it needs 2`]
}

test "a roof's whole box counts as gone from the top, and added to the front" {
  roof = "{hut}roof on hut {each("gable", "dome", "square")}"
  size = "1.99 mm, where it needs 2"
  expect refusals("{roof} width 36 height 18") == []
  expect refusals("{roof} width 35 x 0.51 height 18") == [
    "the top of \"hut\" is too thin at x 18.01, 2 mm out: {size}",
    "the front of \"hut\" is too thin at x 18.01, 30 mm up: {size}",
  ]

  expect refusals("{roof} width 10 height 18.01")
    == ["the top of \"hut\" is too thin at x -5, 0 mm out: {size}"]
  expect refusals("{roof} width 2 height 5") == []
  expect refusals("{roof} width 1.99 height 5")
    == ["the front of \"hut\" is too thin at x -0.995, 35 mm up: {size}"]
}

test "a short cut behind a roof isn't taken for a short fold" {
  expect refusals(hut + "roof on hut width 10 height 4 square\nroof on hut width 9 height 8 square")
    == []
}

// The block's fold ends at (78.8, 88.4), which is 48 mm from the center of the curve.
test "the paper between a block and a rounded corner may be as thin as the limit, and no thinner" {
  (size, part, way) = each(("depth 2 height", "wall", "up"), ("height 2 depth", "floor", "out"))
  sign = each("", "-")
  fence = "block fence x {sign}68.8 width 20 {size}"
  expect refusals("{fence} 88.4", "corners 50") == []
  expect refusals("{fence} 88.41", "corners 50")
    == ["the {part} is too thin at x {sign}78.8, 88.41 mm {way}: 1.991 mm, where it needs 2"]
  expect refusals("{fence} 88.41", "corners 50 thinnest 1.99") == []
}

test "a wall that's thin at a rounded corner and elsewhere reports only its thinnest place" {
  fence =
    "block fence x 68.8 width 20 depth 2 height 88.41\nblock post x 48 width 20 depth 2 height 9"
  expect refusals(fence, "corners 50").filter(message => message.starts_with("the wall"))
    == ["the wall is too thin at x 58, 9 mm up: 0.8 mm, where it needs 2"]
}

test "a rounded corner isn't thin in itself" {
  expect refusals("", "corners {each("0.01", "1", "50")} thinnest 100") == []
}
