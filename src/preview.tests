import random
import vectors { vec3 }
import ./cubes { Patch, card_width }
import ./growth
import ./helpers { design_of, design_of_scene, hut }
import ./pictures { elements }
import ./sights { Painting, look }
import ./sketches { Grain, Radius, Sketch }
import ./template

test "faces are drawn from left to right, each in its own plane" {
  drawn = draw(design_of(hut)).lines().filter_map(line => line.strip_prefix("<g transform=\""))
  planes: List<Plane> = [wall, floor, wall, :level(30), :upright(20), floor, wall, floor]
  expect drawn.map(line => Text(line.cut('"').0)) == planes.map(matrix)
}

// On the sheet, y = 0 is 20 mm up a front that's 20 mm deep, or 20 mm out on a top that's as high.
expect matrix(:upright(20)) == "matrix(0.940 0.128 0.000 0.927 -6.840 -11.500)"
expect matrix(:level(20)) == "matrix(0.940 0.128 -0.342 0.352 -6.840 -11.500)"

test "the whole card is in the picture" {
  planned = design_of("block tower x 90 width 20 height 50 depth 50 mirrored")
  (top_left, size) = frame(planned.scene.card)
  for strip in planned.strips {
    for face in strip.profile.faces {
      for (x, y) in [(strip.left, face.start), (strip.left, face.end), (strip.right, face.end)] {
        offset = project(face.plane, x, y) - top_left
        expect 0.0 < offset.x < size.x and 0.0 < offset.y < size.y
      }
    }
  }
}

test "a window is see-through" {
  expect draw(design_of(hut + "window on hut width 10 height 15 arched"))
    .contains(`<path fill="black" d="M-5,10 A5,5 0 0 1 5,10 L5,20 -5,20Z"/>`)
}

// Whether the paper that shows at a point of a plane is that plane's own.
fn is_seen(painting: Painting, plane: Plane, x: Mm, y: Mm) -> Bool {
  painting.shows(project(plane, x, y)) is some(seen)
    and (seen - vec2(F64(x), F64(y))).length() < 0.1
}

// Whether anything of a plane is painted within a hair to either side of a point on the sheet.
fn is_painted_near(painting: Painting, plane: Plane, x: Mm, y: Mm) -> Bool {
  hairs: List<Mm> = [-0.12, -0.05, 0.05, 0.12]
  hairs.any(hair => is_seen(painting, plane, x + hair, y))
}

test "a window at the side of its block is open to that side" {
  notched = hut + "window on hut x 15 up 8 width 10 height 14 mirrored"
  painting = Painting.of(draw(design_of(notched)))
  x: Mm = each(-20, 20)
  expect is_painted_near(painting, :upright(20), x, 15)
  expect not is_painted_near(painting, :upright(20), x, 5)
}

test "a face that runs under other blocks is drawn once" {
  planned = design_of(hut + "block chimney on hut x 10 width 4 height 5 depth 10 mirrored")
  fronts = tiles_of(planned.strips).filter(tile => tile.face.plane == :upright(20))
  expect fronts.map(tile => (tile.left, tile.right)) == [(-20, 20)]
}

test "no paper or line is drawn at a side of a window that has no paper" (seed: u64) {
  var rng = random.new(seed)
  sketch = growth.judged_by_model(Sketch(:huge, 1, each(false, true)), 40, edit rng).last
  painting = Painting.of(draw(design_of_scene(sketch.text)))
  (paper, half_cube) = (sketch.model.paper(), Grain.huge.size.div(2, :down))
  for cubes.Window { area, rise, .. } in sketch.model.windows {
    plane = Plane.upright(half_cube * 2 * area.depth)
    for up in area.bottom + 1..=area.top - rise {
      for side in [area.left, area.right] {
        beside = Patch { x: side, out: area.depth, up, is_upright: true }
        if paper.has(beside) or paper.has(beside.beside(-1)) { continue }
        (x, y) = (half_cube * (side * 2 - card_width), half_cube * ((area.depth - up) * 2 + 1))
        expect not is_painted_near(painting, plane, x, y)
      }
    }
  }
}

fn expect_to_show_the_nearest_paper(seed: u64, has_roofs: Bool, corner_radius: Radius) {
  var rng = random.new(seed)
  sketch = growth.judged_by_model(Sketch(:huge, 1, has_roofs, corner_radius), 40, edit rng).last
  painting = Painting.of(draw(design_of_scene(sketch.text)))
  (grain, middle) = (F64(Grain.huge.size), F64(card_width) / 2.0)

  // Moving this way changes nothing in the picture, so it's the way to the viewer.
  toward = vec3(outward.cross(upward), upward.cross(rightward), rightward.cross(outward))
  expect toward.x > 0.0 and toward.y > 0.0 and toward.z > 0.0

  // Aim at every square of the card, including those that windows and roofs took.
  surface = sketch.model.surface().union(sketch.model.steps())
  var unclear = 0
  for patch in surface {
    (x, along) = (F64(patch.x) + rng.float(), rng.float())
    (out, up) = (F64(patch.out), F64(patch.up))
    aim = if patch.is_upright { vec3(x, out, up - along) } else { vec3(x, out + along, up) }
    point = rightward.scale(aim.x - middle) + outward.scale(aim.y) + upward.scale(aim.z)
    shown = painting.shows(point.scale(grain))
    match look(sketch.model, surface, aim, toward) {
      :paper(spot) => {
        on_sheet = vec2(spot.x - middle, spot.y - spot.z).scale(grain)
        expect shown is some(seen) and (seen - on_sheet).length() < 0.1
      }
      :background => expect shown is none
      :unclear => unclear += 1
    }
  }

  expect unclear < surface.size / 4
}

test "each point shows the nearest paper, and windows show what's behind them" (seed: u64) {
  expect_to_show_the_nearest_paper(seed, each(false, true), 0)
}

test "each point of a rounded card shows the nearest paper too" (seed: u64, corner_radius: Radius) {
  expect_to_show_the_nearest_paper(seed, true, corner_radius)
}

test "every face shows the template's cuts and folds" {
  planned = design_of(hut + "window on hut width 10 height 15 arched")
  drawn = elements(draw(planned))
  paths = drawn.filter(each => each.is_in("lines"))
  expect paths.all(path => path.shows("stroke"))
  shown = paths.flat_map(path => path.figures())
  printed = elements(template.draw(planned)).filter(each => not each.is_in("key"))
  expect shown == printed.flat_map(each => each.figures())

  faces = drawn.filter(each => each.get("clip-path") != "").map(each => each.all_of("clip-path"))
  uses = drawn.filter(each => each.get("href") == "#lines").map(each => each.all_of("clip-path"))
  expect uses == faces
}

test "a roof stands in its true shape, with its window, and leaves a hole of that shape" {
  roofed = "{hut}roof on hut width 30 height 15 {each("gable", "dome")}\nwindow on hut up 32 width 4 height 4"
  painting = Painting.of(draw(design_of(roofed)))
  expect is_seen(painting, :upright(20), 0, -24)
  expect not is_seen(painting, :upright(20), 14, -24)
  expect not is_seen(painting, :upright(20), 0, -14)
  expect is_seen(painting, :level(30), 14, -24)
  expect not is_seen(painting, :level(30), 13.9, -11)
}

test "a roof hides the blocks and roofs behind it, even those that begin farther right" {
  painting = Painting.of(draw(design_of("""
    block porch width 70 height 10 depth 50
    roof on porch width 60 height 28 square
    block tower on porch width 10 height 4 depth 15
    roof on tower width 6 height 6
    """)))
  for x in -29..=29 {
    for y in 13..=39 {
      expect is_seen(painting, :upright(50), Mm.units(x * 1000), Mm.units(y * 1000))
    }
  }
}

test "nothing is drawn along an edge where a roof leaves no paper" {
  painting = Painting.of(draw(design_of("""
    block hall width 60 height 30 depth 30
    block tower on hall x -10 width 20 height 30 depth 10
    window on tower width 10 height 10
    roof on hall x -10 width 4 height 20 square
    roof on hall x 20 width 20 height 20 square
    window on hall x 16 up 46 width 4 height 4
    window on hall x 28 up 42 width 4 height 4
    """)))
  hair: Mm = each(-0.12, -0.05, 0.05, 0.12)
  expect not is_seen(painting, :level(30), hair + 30, -10)
  expect not is_seen(painting, :upright(30), hair + 30, -14)
  expect not is_seen(painting, :upright(30), 16, hair - 20)
  expect not is_seen(painting, :upright(10), -10, hair - 20)
  expect is_seen(painting, :upright(30), 24, hair.abs() - 20)
}

test "the background shows where the corners of the wall and the floor were" {
  painting = Painting.of(draw(design_of_scene("card width 120 height 100 corners 20\n{hut}")))
  (across, (plane, down)) = (each(1, -1), each((wall, -1), (floor, 1)))

  // The curve's center is at (40, 80), so its middle is at (54.14, 94.14).
  kept: List<(Mm, Mm)> = [(54, 94), (59.8, 80), (40, 99.8)]
  for (x, y) in kept { expect is_seen(painting, plane, x * across, y * down) }

  lost: List<(Mm, Mm)> = [(54.3, 94.3), (59.9, 99.9), (60, 90), (50, 100)]
  for (x, y) in lost {
    expect painting.shows(project(plane, x * across, y * down)) is none
  }
}
