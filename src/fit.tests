import ./helpers { hall, hut, refusals }

test "a block may reach the edge of the closed card, but not pass it" {
  expect refusals("block tower width 20 height 70 depth 30") == []
  expect refusals("block tower width 20 height 70.01 depth 30")
    == [`block "tower" would stick 0.01 mm out of the closed card: make it lower or shallower`]
}

test "a stacked block's height counts from the floor" {
  expect refusals(hall + "block spire on hall width 10 height 55 depth 10")
    == [`block "spire" would stick 5 mm out of the closed card: make it lower or shallower`]
}

test "every block that's off the side is named, once" {
  expect refusals("""
    block edge x 90 width 20 height 10 depth 10
    block west x -95 width 20 height 10 depth 10
    block twin x 92 width 20 height 10 depth 10 mirrored
    """)
    == [
      `block "west" would stick 5 mm out of the side of the card`,
      `block "twin" would stick 2 mm out of the side of the card`,
    ]
}

test "a block that's deeper or wider than its base is left hanging" {
  (size, x) = each(("width 20 depth 31", -10), ("x 25 width 20 depth 10", 30))
  expect refusals(hall + "block loft on hall height 10 {size}")
    == ["block \"loft\" is left hanging from x {x}: nothing under it is as deep as it is"]
}

test "a block may span two that touch, but not a gap" {
  loft = "block loft on hall x 30 width 30 height 10 depth 10\n"
  expect refusals(hall + loft + "block annex x 40 width 20 height 40 depth 20") == []
  expect refusals(hall + loft + "block annex x 45 width 20 height 40 depth 20")
    == [`block "loft" is left hanging from x 30: nothing under it is as deep as it is`]
}

test "a window may sit on a porch's roof, but not behind it" {
  porch = hall + "block porch width 20 height 10 depth 40\n"
  expect refusals(porch + "window on hall up 10 width 10 height 10") == []
  expect refusals(porch + "window on hall up 9 width 10 height 10")
    == [`block "porch" stands in front of a window from line 4`]
}

test "a roof may reach the edge of the closed card, but not pass it" {
  shape = each("gable", "dome", "square")
  tower = "block tower width 24 height 60 depth 25\nroof on tower width 20 {shape}"
  expect refusals("{tower} height 15") == []
  expect refusals("{tower} height 15.01")
    == [`a roof on "tower" would stick 0.01 mm out of the closed card: make it lower`]
}

test "a roof can't be higher than its block is deep" {
  expect refusals(hall + "roof on hall width 20 height 30 square") == []
  expect refusals(hut + "roof on hut width 20 height 20.5 square")
    == [`block "hut" is 0.5 mm too shallow for a roof to be cut from its top`]
}

test "a roof needs bare paper, and its front in view at its foot" {
  (clear, in_the_way) = each(
    ("on hall width 30 height 9 depth 20", "on hall width 30 height 9 depth 20.01"),
    ("x 15 width 10 height 50 depth 30", "x 14.99 width 10 height 50 depth 30"),
    ("width 10 height 38 depth 40", "width 10 height 40 depth 40"),
    ("width 80 height 40 depth 30", "width 80 height 45 depth 35"),
  )
  roofed = hall + "roof on hall width 20 height 10 square\n"
  expect refusals("{roofed}block other {clear}") == []
  expect refusals("{roofed}block other {in_the_way}")
    == [`a roof on "hall" needs bare paper, but block "other" is in the way`]
}

test "a roof may stand before a window that's farther back" {
  expect refusals(
    hall + """
      block porch width 30 height 10 depth 50
      roof on porch width 20 height 15
      window on hall up 12 width 10 height 10
      """
  ) == []
}
