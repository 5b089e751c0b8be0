// Cuts and folds the saved template as a card maker would, and compares it with the model.
import random
import ./cubes { Cuboid, Model, Patch, first_patch, half, side }
import ./parser { Mistake }
import ./template

// A millimeter of line, from (x, y) on the sheet to the right or downward.
data Edge { x: Int, y: Int, is_across: Bool }

// The layer of the picture that each edge is drawn in.
fn read_template(picture: Str) -> Map<Edge, Text> {
  var edges = Map<Edge, Text>()
  for layer in ["cut", "outward", "inward"] {
    group = picture.cut_text("<g id=\"{layer}\">").1 else panic("every layer is drawn")
    path = (group.cut_text(" d=\"").1 else panic("a layer has a path")).cut('"').0
    numbers = path.split_in(ascii_set("ML, ")).filter_map(word => word.to_int())
    for line in numbers.chunks(4) {
      [x1, y1, x2, y2] = line else panic("a line has two ends")
      expect (x1 == x2 and y1 < y2) or (y1 == y2 and x1 < x2)
      for i in 0..(x2 - x1) + (y2 - y1) {
        is_across = y1 == y2
        edge = Edge { x: min(x1 + i, x2), y: min(y1 + i, y2), is_across }
        expect not edges.has(edge)
        edges[edge] = layer
      }
    }
  }

  edges
}

// Holds one corner of the sheet still, and finds where each square that's joined to it ends up.
fn fold_up(edges: Map<Edge, Text>) -> Map<(Int, Int), Patch> {
  var folded = Map<(Int, Int), Patch>()
  var waiting: List<(Int, Int, Patch)> = [(-side, -half, first_patch)]
  while waiting.pop() is some((x, y, patch)) {
    if folded.get((x, y)) is some(earlier) {
      expect earlier == patch  // Otherwise the paper would tear.
      continue
    }

    folded[(x, y)] = patch
    for step in [1, -1] {
      beside = edges.get(Edge { x: x + max(step, 0), y, is_across: false }) else ""
      expect beside == "" or beside == "cut"
      if beside == "" { waiting.push((x + step, y, patch.beside(step))) }

      across = edges.get(Edge { x, y: y + max(step, 0), is_across: true }) else ""
      if across == "cut" { continue }
      is_fold = across != ""
      if is_fold {
        expect (across == "inward") == (patch.is_upright == (step > 0))
      }

      waiting.push((x, y + step, patch.along(step, patch.is_upright != is_fold)))
    }
  }

  folded
}

fn expect_to_fold_into(picture: Str, model: Model) {
  edges = read_template(picture)
  folded = fold_up(edges)
  expect Set.of(folded.values()) == model.paper() and folded.size == model.paper().size
  for (x, y), patch in folded {
    // It stays inside the closed card, and isn't cut from a neighbor that it's flush with.
    expect patch.out + patch.up + (if patch.is_upright { 0 } else { 1 }) <= half
    if folded.get((x - 1, y)) == patch.beside(-1) {
      expect not edges.has(Edge { x, y, is_across: false })
    }
  }
}

// Adds a block or a window to the model, and returns the line of a scene that says the same.
fn add_something(edit model: Model, edit rng: random.Rng) -> Text {
  kind = if model.blocks.is_empty() { 0 } else { rng.below(5) }
  number = if kind == 0 { 0 } else { rng.below(model.blocks.size) }
  ground = Cuboid { left: -side, right: side, bottom: 0, top: 0, depth: 9 }
  base = if kind == 0 { ground } else { model.blocks[number] }
  on = if kind == 0 { "" } else { "on b{number}" }
  left = base.left + rng.below(base.right - base.left)
  right = min(left + 1 + rng.below(12), base.right + (if kind < 2 { rng.below(2) } else { 0 }))
  place = "{on} x {F64(left + right - base.left - base.right) / 2.0} width {right - left}"
  if kind < 2 {
    height = 1 + rng.below(10)
    depth = 1 + rng.below(base.depth + 1)
    model.blocks.push(Cuboid { left, right, bottom: base.top, top: base.top + height, depth })
    return "block b{model.blocks.size - 1} {place} height {height} depth {depth}\n"
  }

  bottom = base.bottom + rng.below(base.top - base.bottom)
  top = bottom + 1 + rng.below(base.top - bottom)
  model.windows.push(Cuboid { left, right, bottom, top, depth: base.depth })
  "window {place} up {bottom - base.bottom} height {top - bottom}\n"
}

test "a scene is accepted just when the model is, and its template folds into the model" (
  seed: u64,
  is_strict: Bool,
) {
  thinnest = if is_strict { 2 } else { 1 }
  var rng = random.new(seed), model = Model {}
  var text = "card width {side * 2} height {half} thinnest {thinnest}\n"
  for _ in 0..20 {
    var larger = model
    line = add_something(edit larger, edit rng)
    if larger.can_be_made(thinnest) {
      text += line
      model = larger
      expect_to_fold_into(template.draw(plan(parser.parse(text))), model)
    } else {
      expect plan(parser.parse(text + line)) fails Refusal { .. }
    }
  }
}
