// Cuts and folds the saved template as a card maker would, and compares it with the model.
import random
import vectors { Vec2 }
import ./cubes { Model, Patch, card_width, first_patch, half }
import ./geometry { Mm }
import ./growth
import ./helpers { hall, refusals }
import ./parser
import ./pictures { Point, Stroke, elements, length }
import ./sketches { Grain, Radius, Rise, Sketch, Thinnest }
import ./template

// One cube's length of line, from (x, y) on the sheet to the right or downward.
data Edge { x: Int, y: Int, is_across: Bool }

// Where a point of the picture is, in cubes. It has to be exactly on a corner of one.
fn in_cubes(point: Point, grain: Mm) -> (Int, Int) {
  from_left = point.x + (grain * card_width).div(2, :down)
  expect from_left.units % grain.units == 0 and point.y.units % grain.units == 0
  (from_left.units / grain.units, point.y.units / grain.units)
}

// A curve's shape, and the box around it.
data Curve { shape: Text, left: Int, top: Int, right: Int, bottom: Int }

// The layer of the picture that each edge is drawn in. A curve is cut along its box.
data Drawing { edges: Map<Edge, Text> = Map(), curves: List<Curve> = [], radii: List<Int> = [] }

fn read_template(picture: Str, grain: Mm) -> Drawing {
  var drawing = Drawing {}
  drawn = elements(picture)
  for layer in ["cut", "outward", "inward"] {
    path = drawn.first_where(each => each.is_in(layer)) else panic("every layer is drawn")
    for figure in path.figures() {
      if figure is [line] and line.arc is none {
        drawing.add_line(in_cubes(line.from, grain), in_cubes(line.to, grain), layer)
      } else if figure is [curve] and curve.from.y != curve.to.y {
        drawing.add_corner(curve, grain, layer)
      } else {
        drawing.add_curve(read_curve(figure, grain), layer)
      }
    }
  }

  drawing
}

fn Drawing.add_line(edit self, from: (Int, Int), to: (Int, Int), layer: Str) {
  ((x1, y1), (x2, y2)) = (from, to)
  expect (x1 == x2 and y1 < y2) or (y1 == y2 and x1 < x2)
  for i in 0..(x2 - x1) + (y2 - y1) {
    edge = Edge { x: min(x1 + i, x2), y: min(y1 + i, y2), is_across: y1 == y2 }
    expect not @edges.has(edge)
    @edges[edge] = layer
  }
}

fn Drawing.add_curve(edit self, curve: Curve, layer: Str) {
  Curve { shape, left, top, right, bottom } = curve
  @add_line((left, top), (right, top), layer)
  for x in [left, right] { @add_line((x, top), (x, bottom), layer) }
  if shape == "round" { @add_line((left, bottom), (right, bottom), layer) }
  @curves.push(curve)
}

// A rounded corner has to bulge toward the sheet's corner. It's cut along those two sides of its
// box.
fn Drawing.add_corner(edit self, curve: Stroke, grain: Mm, layer: Str) {
  ((x1, y1), (x2, y2)) = (in_cubes(curve.from, grain), in_cubes(curve.to, grain))
  (x, y) = (if min(x1, x2) == 0 { 0 } else { card_width }, half * y1.sign())
  @add_line((min(x1, x2), y), (max(x1, x2), y), layer)
  @add_line((x, min(y1, y2)), (x, max(y1, y2)), layer)

  radius = (x2 - x1).abs()
  center = Point {
    x: (grain * (card_width - radius * 2)).div(2, :down),
    y: grain * (half - radius),
  }

  for point in curve.points() {
    expect ((point.abs() - center.vector()).length() - F64(grain * radius)).abs() < 0.000_001
  }

  @radii.push(radius)
}

// Follows the arcs as a viewer would, so one that bulged or turned the wrong way would be noticed.
fn read_curve(figure: [Stroke], grain: Mm) -> Curve {
  is_gable = figure.size == 2 and figure.all(part => part.arc is none)
  if is_gable {
    expect figure[0].to.x * 2 == figure[0].from.x + figure[1].to.x
  } else {
    expect figure.all(part => part.arc is not none)
  }

  var low = figure[0].from.vector(), high = low
  for point in figure.flat_map(part => part.points()) {
    low = low.min(point)
    high = high.max(point)
  }

  ((left, top), (right, bottom)) = (in_cubes(nearest(low), grain), in_cubes(nearest(high), grain))
  (start, end) = (figure[0].from, figure[figure.size - 1].to)
  if start == end { return Curve { shape: "round", left, top, right, bottom } }

  // An arch has to meet the window's straight sides.
  expect in_cubes(start, grain) == (left, bottom) and in_cubes(end, grain) == (right, bottom)
  shape = if is_gable { "gable" } else if figure.size == 1 { "arched" } else { "pointed" }
  Curve { shape, left, top, right, bottom }
}

fn nearest(point: Vec2<F64>) -> Point {
  Point { x: length(point.x.to_fixed(3)), y: length(point.y.to_fixed(3)) }
}

// Holds one corner of the sheet still, and finds where each square that's joined to it ends up.
fn fold_up(edges: Map<Edge, Text>) -> Map<(Int, Int), Patch> {
  var folded = Map<(Int, Int), Patch>()
  var waiting: List<(Int, Int, Patch)> = [(0, -half, first_patch)]
  while waiting.pop() is some((x, y, patch)) {
    if folded.get((x, y)) is some(earlier) {
      expect earlier == patch  // Otherwise the paper would tear.
      continue
    }

    folded[(x, y)] = patch
    for step in [1, -1] {
      beside = edges.get(Edge { x: x + max(step, 0), y, is_across: false }) else ""
      expect beside == "" or beside == "cut"
      if beside == "" { waiting.push((x + step, y, patch.beside(step))) }

      across = edges.get(Edge { x, y: y + max(step, 0), is_across: true }) else ""
      if across == "cut" { continue }
      is_fold = across != ""
      if is_fold {
        expect (across == "inward") == (patch.is_upright == (step > 0))
      }

      waiting.push((x, y + step, patch.along(step, patch.is_upright != is_fold)))
    }
  }

  folded
}

fn expect_to_fold_into(drawing: Drawing, model: Model) {
  // A dome is cut just as an arch is.
  caps = model.roofs.map(roof => {
    shape = if roof.shape == "dome" { "arched" } else { roof.shape }
    cubes.Window { area: roof.area, shape, rise: roof.rise }
  })

  curved = (model.windows + caps).filter(window => window.shape != "square")
  expect drawing.curves.size == curved.size
  for cubes.Window { area, shape, rise } in curved {
    top = area.depth - area.top
    expect drawing.curves.has(Curve {
      shape,
      left: area.left,
      top,
      right: area.right,
      bottom: top + rise,
    })
  }

  expect drawing.radii
    == List.filled(if model.corner_radius > 0 { 4 } else { 0 }, model.corner_radius)

  edges = drawing.edges
  folded = fold_up(edges)
  paper = model.paper()
  expect Set.of(folded.values()) == paper and folded.size == paper.size
  for (x, y), patch in folded {
    // It stays inside the closed card, and isn't cut from a neighbor that it's flush with.
    expect patch.out + patch.up + (if patch.is_upright { 0 } else { 1 }) <= half
    if folded.get((x - 1, y)) == patch.beside(-1) {
      expect not edges.has(Edge { x, y, is_across: false })
    }
  }
}

// Mirror images that coincide have to be read as one block.
fn scene_of(sketch: Sketch) -> Scene {
  scene = parser.parse(sketch.text)
  expect Set.of(scene.blocks).size == scene.blocks.size
  scene
}

fn expect_to_match_the_model(seed: u64, start: Sketch) {
  var rng = random.new(seed)
  grown = growth.judged_by_model(start, 40, edit rng)
  for sketch in grown.accepted {
    drawing = read_template(template.draw(plan(scene_of(sketch))), sketch.grain)
    expect_to_fold_into(drawing, sketch.model)
  }

  for sketch in grown.refused { expect plan(scene_of(sketch)) fails Refusal { .. } }
}

test "a scene is accepted just when the model is, and its template folds into the model" (
  seed: u64,
  grain: Grain,
  thinnest: Thinnest,
) {
  expect_to_match_the_model(seed, Sketch(grain, thinnest))
}

test "a scene with roofs matches the model too" (seed: u64, grain: Grain, thinnest: Thinnest) {
  expect_to_match_the_model(seed, Sketch(grain, thinnest, has_roofs: true))
}

test "a scene with rounded corners matches the model too" (
  seed: u64,
  grain: Grain,
  thinnest: Thinnest,
  corner_radius: Radius,
) {
  expect_to_match_the_model(seed, Sketch(grain, thinnest, has_roofs: true, corner_radius))
}

test "a scene that grows around a gable matches the model too" (
  seed: u64,
  grain: Grain,
  thinnest: Thinnest,
  rise: Rise,
) {
  expect_to_match_the_model(seed, Sketch.gabled(grain, thinnest, rise))
}

test "problems come in rounds, and each round hides the later ones" {
  rounds = [
    ("block mast x 90 width 9 height 95 depth 9", "out of the closed card"),
    ("block porch width 20 height 9 depth 40\nwindow on hall width 9 height 9", "in front of"),
    (
      """
        window on hall up 15 width 0.01 height 0.01 gap 0.01 across 2600
        block pier x -90 width 9 height 60 depth 9
        window on pier width 0.01 height 0.01 gap 0.01 rows 2600
        """,
      "too intricate",
    ),
    ("window on hall x 25 up 20 width 10 height 10 round", "a curved window"),
    ("roof on hall x -20 width 20 height 10", "a gable or dome"),
    ("block post x 50 width 1 height 9 depth 9", "is too thin at"),
  ]

  first = each(0..rounds.size)
  told = refusals(hall + rounds[first..].map(((text, _)) => text).join("\n"))
  expect not told.is_empty() and told.all(message => message.contains(rounds[first].1))
}
