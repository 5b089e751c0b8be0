import ./helpers { design_of, hall, hut }

test "one block takes two cuts and three folds, besides the outline and the spine" {
  expect design_of(hut).lines == [
    Line { kind: :cut, x1: -100, y1: -100, x2: 100, y2: -100 },
    Line { kind: :inward, x1: -20, y1: -30, x2: 20, y2: -30 },
    Line { kind: :outward, x1: -20, y1: -10, x2: 20, y2: -10 },
    Line { kind: :inward, x1: -100, y1: 0, x2: -20, y2: 0 },
    Line { kind: :inward, x1: 20, y1: 0, x2: 100, y2: 0 },
    Line { kind: :inward, x1: -20, y1: 20, x2: 20, y2: 20 },
    Line { kind: :cut, x1: -100, y1: 100, x2: 100, y2: 100 },
    Line { kind: :cut, x1: -100, y1: -100, x2: -100, y2: 100 },
    Line { kind: :cut, x1: -20, y1: -30, x2: -20, y2: 20 },
    Line { kind: :cut, x1: 20, y1: -30, x2: 20, y2: 20 },
    Line { kind: :cut, x1: 100, y1: -100, x2: 100, y2: 100 },
  ]
}

test "blocks that touch, overlap or stack flush are cut as one" {
  parts = each(
    "block a x 10 width 20 height 30 depth 20 mirrored",
    "block a x 5 width 30 height 30 depth 20 mirrored",
    "block a width 40 height 10 depth 20\nblock b on a width 40 height 20 depth 20",
    "block a width 40 height 30 depth 20\nblock b width 10 height 10 depth 10",
  )
  expect design_of(parts).lines == design_of(hut).lines
}

test "the cut between blocks of one depth stops where their fronts join" {
  planned = design_of("""
    block low x -10 width 20 height 10 depth 20
    block high x 10 width 20 height 30 depth 20
    """)
  expect planned.lines.filter(line => line.x1 == 0 and line.x2 == 0)
    == [Line { kind: :cut, x1: 0, y1: -30, x2: 0, y2: 10 }]
}

test "a door is cut out, and interrupts the fold at its foot" {
  planned = design_of(hut + "window on hut width 10 height 15")
  expect planned.lines.filter(line => line.y2 == 20 and line.y1 >= 5) == [
    Line { kind: :inward, x1: -20, y1: 20, x2: -5, y2: 20 },
    Line { kind: :cut, x1: -5, y1: 20, x2: 5, y2: 20 },
    Line { kind: :inward, x1: 5, y1: 20, x2: 20, y2: 20 },
    Line { kind: :cut, x1: -5, y1: 5, x2: -5, y2: 20 },
    Line { kind: :cut, x1: 5, y1: 5, x2: 5, y2: 20 },
  ]
}

test "windows that touch or overlap make one hole" {
  window = hut + "window on hut up 5 height 10"
  expect design_of("{window} {each("x 5 width 10", "x 4 width 12")} mirrored").lines
    == design_of("{window} width 20").lines
}

test "a square roof is cut on three sides, and has no line along its foot" {
  plain = design_of(hall).lines
  roofed = design_of(hall + "roof on hall width 20 height 5 square").lines
  expect roofed.filter(line => not plain.has(line)) == [
    Line { kind: :cut, x1: -10, y1: -15, x2: 10, y2: -15 },
    Line { kind: :outward, x1: -30, y1: -10, x2: -10, y2: -10 },
    Line { kind: :outward, x1: 10, y1: -10, x2: 30, y2: -10 },
    Line { kind: :cut, x1: -10, y1: -15, x2: -10, y2: -10 },
    Line { kind: :cut, x1: 10, y1: -15, x2: 10, y2: -10 },
  ]
}

test "square roofs that touch or overlap merge" {
  roof = hall + "roof on hall height 5 square"
  expect design_of("{roof} {each("x 5 width 10", "x 4 width 12")} mirrored").lines
    == design_of("{roof} width 20").lines
}

test "a square roof that reaches the back of the top is cut from the wall" {
  expect design_of(hall + "roof on hall width 20 height 30 square").lines
    .has(Line { kind: :cut, x1: -10, y1: -40, x2: 10, y2: -40 })
}

test "there's no line between a roof and a flush front beside it" {
  planned = design_of(
    hall + "block keep x 40 width 20 height 60 depth 30\nroof on hall x 25 width 10 height 5 square"
  )
  expect planned.lines.filter(line => line.x1 == 30 and line.x2 == 30)
    == [Line { kind: :cut, x1: 30, y1: -60, x2: 30, y2: -15 }]
}
