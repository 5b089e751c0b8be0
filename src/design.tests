// Cuts and folds the saved template as a card maker would, and compares it with the model.
import random
import ./cubes { Model, Patch, card_width, first_patch, half }
import ./geometry { Mm }
import ./parser
import ./pictures { Point, elements }
import ./sketches { Grain, Sketch, Thinnest }
import ./template

// One cube's length of line, from (x, y) on the sheet to the right or downward.
data Edge { x: Int, y: Int, is_across: Bool }

// Where a point of the picture is, in cubes. It has to be exactly on a corner of one.
fn in_cubes(point: Point, grain: Mm) -> (Int, Int) {
  from_left = point.x + (grain * card_width).div(2, :down)
  expect from_left.units % grain.units == 0 and point.y.units % grain.units == 0
  (from_left.units / grain.units, point.y.units / grain.units)
}

// The layer of the picture that each edge is drawn in.
fn read_template(picture: Str, grain: Mm) -> Map<Edge, Text> {
  var edges = Map<Edge, Text>()
  drawn = elements(picture)
  for layer in ["cut", "outward", "inward"] {
    path = drawn.first_where(each => each.is_in(layer)) else panic("every layer is drawn")
    for line in path.figures().join([]) {
      ((x1, y1), (x2, y2)) = (in_cubes(line.from, grain), in_cubes(line.to, grain))
      expect (x1 == x2 and y1 < y2) or (y1 == y2 and x1 < x2)
      for i in 0..(x2 - x1) + (y2 - y1) {
        is_across = y1 == y2
        edge = Edge { x: min(x1 + i, x2), y: min(y1 + i, y2), is_across }
        expect not edges.has(edge)
        edges[edge] = layer
      }
    }
  }

  edges
}

// Holds one corner of the sheet still, and finds where each square that's joined to it ends up.
fn fold_up(edges: Map<Edge, Text>) -> Map<(Int, Int), Patch> {
  var folded = Map<(Int, Int), Patch>()
  var waiting: List<(Int, Int, Patch)> = [(0, -half, first_patch)]
  while waiting.pop() is some((x, y, patch)) {
    if folded.get((x, y)) is some(earlier) {
      expect earlier == patch  // Otherwise the paper would tear.
      continue
    }

    folded[(x, y)] = patch
    for step in [1, -1] {
      beside = edges.get(Edge { x: x + max(step, 0), y, is_across: false }) else ""
      expect beside == "" or beside == "cut"
      if beside == "" { waiting.push((x + step, y, patch.beside(step))) }

      across = edges.get(Edge { x, y: y + max(step, 0), is_across: true }) else ""
      if across == "cut" { continue }
      is_fold = across != ""
      if is_fold {
        expect (across == "inward") == (patch.is_upright == (step > 0))
      }

      waiting.push((x, y + step, patch.along(step, patch.is_upright != is_fold)))
    }
  }

  folded
}

fn expect_to_fold_into(edges: Map<Edge, Text>, model: Model) {
  folded = fold_up(edges)
  paper = model.paper()
  expect Set.of(folded.values()) == paper and folded.size == paper.size
  for (x, y), patch in folded {
    // It stays inside the closed card, and isn't cut from a neighbor that it's flush with.
    expect patch.out + patch.up + (if patch.is_upright { 0 } else { 1 }) <= half
    if folded.get((x - 1, y)) == patch.beside(-1) {
      expect not edges.has(Edge { x, y, is_across: false })
    }
  }
}

test "a scene is accepted just when the model is, and its template folds into the model" (
  seed: u64,
  grain: Grain,
  thinnest: Thinnest,
) {
  var rng = random.new(seed), sketch = Sketch(grain, thinnest)
  for _ in 0..20 {
    larger = sketch.with_more(edit rng)
    scene = parser.parse(larger.text)
    if larger.model.can_be_made() {
      expect_to_fold_into(read_template(template.draw(plan(scene)), grain.size), larger.model)
      sketch = larger
    } else {
      expect plan(scene) fails Refusal { .. }
    }
  }
}
