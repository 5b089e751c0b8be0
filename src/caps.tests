import random
import vectors { Vec2, vec2 }
import ./cubes { Cuboid }
import ./growth
import ./helpers { design_of_scene, hall, refusals }
import ./pictures { Stroke, elements }
import ./sketches { Rise, Sketch, Thinnest }
import ./template

fn crowded(block: Str) -> Text { Problem.crowded_cap(block).message() }

expect crowded("hall")
  == `a gable or dome on "hall" meets another roof, a cut or a fold, which leaves paper too thin`

test "a gable's or a dome's box can't meet another roof, a cut or a fold" {
  rest = each(
    "height 10 x 20",
    "height 10 x -20",
    "height 30",
    "height 10 x 10 mirrored",
    "height 10 x 5 mirrored",
    "height 10\nroof on hall x 12 width 4 height 3 square",
    "height 10\nroof on hall width 4 height 3 square",
    "height 10\nroof on hall width 20 height 10 square",
    "height 10\nroof on hall width 30 height 20 square",
    "height 10\nblock tower on hall width 6 height 9 depth 20",
    "height 10\nblock tower on hall x 13 width 6 height 9 depth 20",
    "height 10\nblock tower on hall x -13 width 6 height 9 depth 30",
  )
  expect refusals("{hall}roof on hall width 20 {each("gable", "dome")} {rest}") == [crowded("hall")]
}

test "both blocks are named when their gables meet" {
  annex = "block annex x 20 width 60 height 40 depth 30\nroof on annex width 10 height 5 x {each(-5, -20)}"
  expect refusals("{hall}roof on hall width 20 height 10\n{annex}")
    == [crowded("hall"), crowded("annex")]
}

test "a gable may reach the side of its block where a flush top carries on" {
  expect refusals(
    hall + "block wing x 35 width 10 height 40 depth 30 mirrored\nroof on hall width 60 height 10"
  ) == []
}

fn too_near(size: Str) -> Text {
  "a window from line 4 leaves a roof on \"hall\" too thin: {size} mm, where it needs 2"
}

test "a window may be just the limit from a slope or a half circle, and no nearer" {
  (roof, window, good, bad, size) = each(
    ("width 40 height 15", "width 12 height 12 round", "up 36", "up 36.01", "1.992"),
    ("width 40 height 15", "up 44 width 4 height 4", "x -4", "x -4.01", "1.994"),
    ("width 24 height 20 dome", "width 12 height 10 arched", "up 46", "up 46.01", "1.991"),
    ("width 24 height 20 dome", "x 10 width 4 height 3", "up 43", "up 43.01", "1.99"),
    ("width 40 height 15", "up 30 width 4 height 9", "x 16", "x 16.01", "1.994"),
  )
  scene = "{hall}roof on hall {roof}\nwindow on hall {window}"
  expect refusals("{scene} {good}") == []
  expect refusals("{scene} {bad}") == [too_near(size)]
}

test "a window can't cross a cap, lie beyond it or touch its end" {
  window = each(
    "up 45 width 34 height 8",
    "x -17 up 56 width 2 height 2",
    "up 45 width 40 height 4",
    "x 22 up 36 width 4 height 4",
    "x -22 up 36 width 4 height 4",
    "up 36 width 50 height 4",
  )
  roof = "roof on hall width 40 height 20 {each("gable", "dome")}"
  expect refusals("{hall}{roof}\nwindow on hall {window}").has(too_near("0"))
}

test "a window in a flush neighbor has to keep clear of a slope too" {
  scene = hall + "block wing x 20 width 40 height 40 depth 30\nwindow on wing x 2 width 4 height 4"
  roof = "roof on hall width 40 height 15"
  expect refusals("{scene} up 34\n{roof}") == []
  expect refusals("{scene} up 36\n{roof}") == [too_near("0")]
}

test "a window may touch the fold beside a cap" {
  roof = "roof on hall width 40 height 20 {each("gable", "dome")}"
  expect refusals("{hall}{roof}\nwindow on hall x 24 up 36 width 4 height 4 mirrored") == []
}

test "a window in a tower beside a roof isn't beyond it" {
  tower = "block keep x 32 width 20 height 70 depth 30\nwindow on keep x -8 up 38 width 4 height 4 rows 5 gap 2"
  expect refusals("{hall}roof on hall width 40 height 20 {each("gable", "dome")}\n{tower}") == []
}

test "a window can't leave a roof hanging or thin" {
  scene = hall + "roof on hall width 10 height 10 square\nwindow on hall up 42 height 3"
  expect refusals("{scene} width 6") == []
  expect refusals("{scene} width 8")
    == [`the front of "hall" is too thin at x -5, 45 mm up: 1 mm, where it needs 2`]
  expect refusals("{scene} width 10") == [
    `the front of "hall" is left hanging at x -5, 50 mm up: roofs or windows cut it off from both the wall and the floor`,
  ]
}

// The random scenes of design.tests have too little room to put many windows near a cap.
test "a window is too near a cap just when the model says so" (seed: u64, is_gable: Bool) {
  var rng = random.new(seed)
  half = 2 + rng.below(20)
  height = if is_gable { 1 + rng.below(28) } else { half + rng.below(8) }
  (shape, rise) = if is_gable { ("gable", height) } else { ("dome", half) }
  area = Cuboid { left: -half, right: half, bottom: 40, top: 40 + height, depth: 30 }
  roofed = "{hall}roof on hall width {half * 2} height {height} {shape}\n"
  for _ in 0..40 {
    (x, reach) = (rng.below(half * 2 + 9) - half - 4, 1 + rng.below(4))
    (top, tall) = (37 + rng.below(height + 4), 1 + rng.below(6))
    if top > 40 and x.abs() + reach > half { continue }

    window = Cuboid { left: x - reach, right: x + reach, bottom: top - tall, top, depth: 30 }
    told = refusals("{roofed}window on hall x {x} up {top - tall} width {reach * 2} height {tall}")
    expect told.any(message => message.contains("leaves a roof"))
      == cubes.Roof { area, shape, rise }.is_spoiled_by(window, 2)
  }
}

fn on_threads(block: Str, size: Str) -> Text {
  "block \"{block}\" leaves a gable on \"hall\" too thin: {size} mm, where it needs 2"
}

test "a block may be just the limit from a slope, and no nearer" {
  (roof, porch, good, bad, size) = each(
    ("width 48 height 18", "x 17 width 10", "height 39", "height 39.01", "1.992"),
    ("width 48 height 18", "height 39 width 10", "x -17", "x -17.01", "1.994"),
    ("width 48 height 18", "width 54", "height 38", "height 38.01", "1.99"),
    ("width 8 height 3 across 3 gap 4", "height 39 width 4", "x 12", "x 12.01", "1.994"),
  )
  scene = "{hall}roof on hall {roof}\nblock porch depth 40 {porch}"
  expect refusals("{scene} {good}") == []
  expect refusals("{scene} {bad}").has(on_threads("porch", size))
}

test "only the nearest block is named, even if its own roof makes the cut" {
  expect refusals(
    hall + """
      roof on hall width 48 height 18
      block kiosk x -17 width 10 height 39.2 depth 40
      block porch x 17 width 10 height 39.5 depth 40
      roof on porch x 3 width 4 height 10 square
      """
  ) == [on_threads("porch", "1.6")]
}

test "the block that a gabled hall stands on has to keep clear too" {
  expect refusals("""
    block terrace width 40 height 39 depth 40
    block base width 60 height 39 depth 30
    block hall on base width 60 height 1 depth 30
    roof on hall width 48 height 2
    """)
    == [on_threads("terrace", "1.328")]
}

test "a block before a flush neighbor is measured to the end of a slope" {
  scene = "block wing width 100 height 40 depth 30\n{hall}roof on hall width 60 height 10\n"
  (height, size) = each(("38.8", "1.5"), ("40", "0.9"), ("50", "0.9"))
  expect refusals("{scene}block porch x {each("35.9", "-35.9")} width 10 height {height} depth 40")
    .has(on_threads("porch", size))
}

const beside_a_wing =
  "block wing x 35 width 10 height 40 depth 40\n{hall}roof on hall x 10 width 40 height 10\n"

test "a deeper neighbor's cut may carry on from a slope, whatever is inside that neighbor" {
  inside = each(
    "",
    "block bay x 35 width 9 height 40 depth 40",
    "block safe x 34 width 8 height 39 depth 35",
  )
  expect refusals(beside_a_wing + inside) == []
}

test "a fold that meets such a cut has to keep clear of the slope's end" {
  expect refusals("{beside_a_wing}block porch x 25 width 10 height 38 depth 35") == []
  expect refusals("{beside_a_wing}block porch x 25 width 10 height 38.01 depth 35")
    == [on_threads("porch", "1.99")]
}

test "a porch under a dome or a square roof leaves no neck" {
  roof = "roof on hall width 50 height 25 {each("dome", "square")}"
  expect refusals("{hall}{roof}\nblock porch width 46 height 39.8 depth 40") == []
}

test "all of a narrow gable is its tip, if its foot is as wide as the limit" {
  wing = each("", "block wing x 6 width 10 height 40 depth 40")
  expect refusals("{hall}roof on hall width 2 height 18\n{wing}") == []
}

type Point = Vec2<F64>

// How far it is from a point to a stroke, going one way. It's none if that way misses.
fn distance_to(stroke: Stroke, start: Point, way: Point) -> F64? {
  points = stroke.points()
  List
    .filled_by(points.size - 1, i => (points[i] - start, points[i + 1] - points[i]))
    .filter_map(((offset, part)) => {
      (distance, along) =
        (offset.cross(part) / way.cross(part), offset.cross(way) / way.cross(part))
      if distance > 0.0 and 0.0 <= along <= 1.0 { distance } else { none }
    })
    .min()
}

// Goes across the paper from many points of a slope: square to it on both sides, and straight up
// and down. Only the gable's other slope may come sooner than the limit.
fn expect_room_beside(slope: Stroke, other_slope: Stroke, rest: [Stroke], thinnest: Int) {
  run = slope.to.vector() - slope.from.vector()
  square = run.perpendicular().scale(1.0 / run.length())
  for i in 0..20 {
    start = slope.from.vector() + run.scale(0.001 + 0.998 * F64(i) / 19.0)
    for way in [square, square.scale(-1.0), vec2(0.0, 1.0), vec2(0.0, -1.0)] {
      needed = min(F64(thinnest), distance_to(other_slope, start, way) else F64.infinity())
      for distance in rest.filter_map(stroke => distance_to(stroke, start, way)) {
        expect distance > needed - 0.000_001
      }
    }
  }
}

// This reads only the template, so it doesn't matter what made a line.
test "no line of an accepted card leaves thin paper beside a gable's slope" (
  seed: u64,
  thinnest: Thinnest,
  rise: Rise,
) {
  var rng = random.new(seed)
  sketch = growth.judged_by_program(Sketch.gabled(:whole, thinnest, rise), 200, edit rng).last
  figures = elements(template.draw(design_of_scene(sketch.text)))
    .filter(each => not each.is_in("key"))
    .flat_map(each => each.figures())
  for figure in figures {
    if figure is [left, right] and left.arc is none {
      rest = figures.filter(other => other != figure).join([])

      // A line that leaves one foot is nearest to the opposite slope there, across the gable's tip.
      for (slope, other, far_foot) in [(left, right, right.to), (right, left, left.from)] {
        lines = rest.filter(line => line.from != far_foot and line.to != far_foot)
        expect_room_beside(slope, other, lines, thinnest)
      }
    }
  }
}
