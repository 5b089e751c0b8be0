import ./helpers { design_of }

test "one block takes two cuts and three folds, besides the outline and the spine" {
  expect design_of("block hut width 40 height 30 depth 20").lines == [
    Line { kind: :cut, x1: -100, y1: -100, x2: 100, y2: -100 },
    Line { kind: :inward, x1: -20, y1: -30, x2: 20, y2: -30 },
    Line { kind: :outward, x1: -20, y1: -10, x2: 20, y2: -10 },
    Line { kind: :inward, x1: -100, y1: 0, x2: -20, y2: 0 },
    Line { kind: :inward, x1: 20, y1: 0, x2: 100, y2: 0 },
    Line { kind: :inward, x1: -20, y1: 20, x2: 20, y2: 20 },
    Line { kind: :cut, x1: -100, y1: 100, x2: 100, y2: 100 },
    Line { kind: :cut, x1: -100, y1: -100, x2: -100, y2: 100 },
    Line { kind: :cut, x1: -20, y1: -30, x2: -20, y2: 20 },
    Line { kind: :cut, x1: 20, y1: -30, x2: 20, y2: 20 },
    Line { kind: :cut, x1: 100, y1: -100, x2: 100, y2: 100 },
  ]
}

test "blocks that touch, overlap or stack flush are cut as one" {
  parts = each(
    "block a x 10 width 20 height 30 depth 20 mirrored",
    "block a x 5 width 30 height 30 depth 20 mirrored",
    "block a width 40 height 10 depth 20\nblock b on a width 40 height 20 depth 20",
    "block a width 40 height 30 depth 20\nblock b width 10 height 10 depth 10",
  )
  expect design_of(parts).lines == design_of("block hut width 40 height 30 depth 20").lines
}

test "the cut between blocks of one depth stops where their fronts join" {
  planned = design_of("""
    block low x -10 width 20 height 10 depth 20
    block high x 10 width 20 height 30 depth 20
    """)
  expect planned.lines.filter(line => line.x1 == 0 and line.x2 == 0)
    == [Line { kind: :cut, x1: 0, y1: -30, x2: 0, y2: 10 }]
}
