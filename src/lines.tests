import ./helpers { design_of }

test "one block takes two cuts and three folds, besides the outline and the spine" {
  expect design_of("block hut width 40 height 30 depth 20").lines == [
    Line { kind: :cut, x1: -100, y1: -100, x2: 100, y2: -100 },
    Line { kind: :inward, x1: -20, y1: -30, x2: 20, y2: -30 },
    Line { kind: :outward, x1: -20, y1: -10, x2: 20, y2: -10 },
    Line { kind: :inward, x1: -100, y1: 0, x2: -20, y2: 0 },
    Line { kind: :inward, x1: 20, y1: 0, x2: 100, y2: 0 },
    Line { kind: :inward, x1: -20, y1: 20, x2: 20, y2: 20 },
    Line { kind: :cut, x1: -100, y1: 100, x2: 100, y2: 100 },
    Line { kind: :cut, x1: -100, y1: -100, x2: -100, y2: 100 },
    Line { kind: :cut, x1: -20, y1: -30, x2: -20, y2: 20 },
    Line { kind: :cut, x1: 20, y1: -30, x2: 20, y2: 20 },
    Line { kind: :cut, x1: 100, y1: -100, x2: 100, y2: 100 },
  ]
}

test "blocks that touch, overlap or stack flush are cut as one" {
  parts = each(
    "block a x 10 width 20 height 30 depth 20 mirrored",
    "block a x 5 width 30 height 30 depth 20 mirrored",
    "block a width 40 height 10 depth 20\nblock b on a width 40 height 20 depth 20",
    "block a width 40 height 30 depth 20\nblock b width 10 height 10 depth 10",
  )
  expect design_of(parts).lines == design_of("block hut width 40 height 30 depth 20").lines
}

test "the cut between blocks of one depth stops where their fronts join" {
  planned = design_of("""
    block low x -10 width 20 height 10 depth 20
    block high x 10 width 20 height 30 depth 20
    """)
  expect planned.lines.filter(line => line.x1 == 0 and line.x2 == 0)
    == [Line { kind: :cut, x1: 0, y1: -30, x2: 0, y2: 10 }]
}

test "a door is cut out, and interrupts the fold at its foot" {
  planned = design_of("block hut width 40 height 30 depth 20\nwindow on hut width 10 height 15")
  expect planned.lines.filter(line => line.y2 == 20 and line.y1 >= 5) == [
    Line { kind: :inward, x1: -20, y1: 20, x2: -5, y2: 20 },
    Line { kind: :cut, x1: -5, y1: 20, x2: 5, y2: 20 },
    Line { kind: :inward, x1: 5, y1: 20, x2: 20, y2: 20 },
    Line { kind: :cut, x1: -5, y1: 5, x2: -5, y2: 20 },
    Line { kind: :cut, x1: 5, y1: 5, x2: 5, y2: 20 },
  ]
}

test "windows that touch or overlap make one hole" {
  hut = "block hut width 40 height 30 depth 20\nwindow on hut up 5 height 10"
  expect design_of("{hut} {each("x 5 width 10", "x 4 width 12")} mirrored").lines
    == design_of("{hut} width 20").lines
}
