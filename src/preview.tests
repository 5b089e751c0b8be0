import ./helpers { design_of }

const hut = "block hut width 40 height 30 depth 20\n"

test "faces are drawn from left to right, each in its own plane" {
  drawn = draw(design_of(hut)).lines().filter_map(line => line.strip_prefix("<g transform=\""))
  planes: List<Plane> = [wall, floor, wall, :level(30), :upright(20), floor, wall, floor]
  expect drawn.map(line => Text(line.cut('"').0)) == planes.map(matrix)
}

// On the sheet, y = 0 is 20 mm up a front that's 20 mm deep, or 20 mm out on a top that's as high.
expect matrix(:upright(20)) == "matrix(0.940 0.128 0.000 0.927 -6.840 -11.500)"
expect matrix(:level(20)) == "matrix(0.940 0.128 -0.342 0.352 -6.840 -11.500)"

test "the whole card is in the picture" {
  planned = design_of("block tower x 90 width 20 height 50 depth 50 mirrored")
  (corner, size) = frame(planned.scene.card)
  for strip in planned.strips {
    for face in strip.profile.faces {
      for (x, y) in [(strip.left, face.start), (strip.left, face.end), (strip.right, face.end)] {
        offset = project(face.plane, x, y) - corner
        expect 0.0 < offset.x < size.x and 0.0 < offset.y < size.y
      }
    }
  }
}

test "a window is see-through" {
  expect draw(design_of(hut + "window on hut width 10 height 15 arched"))
    .contains(`<path fill="black" d="M-5,10 A5,5 0 0 1 5,10 L5,20 -5,20Z"/>`)
}

test "a face that runs under other blocks is drawn once" {
  planned = design_of(hut + "block chimney on hut x 10 width 4 height 5 depth 10 mirrored")
  fronts = tiles_of(planned.strips).filter(tile => tile.face.plane == :upright(20))
  expect fronts.map(tile => (tile.left, tile.right)) == [(-20, 20)]
}
