// Why what's known of the strips is also true of the grid.
part of sheets

// Nothing begins or ends inside a cell, so all of it is like its top left corner.
proof fn cells_are_uniform(sheet: Sheet, scene: Scene, strips: [Strip]) {
  require sheet.spans(scene.card)
  require has_every_side(sheet.xs, strips, scene.windows, scene.roofs)
    and has_every_level(sheet.ys, strips, scene.windows, scene.roofs)
  require every column in 0..sheet.xs.size - 1 {
    every row in 0..sheet.ys.size - 1 {
      belongs_at(sheet.cell(column, row), sheet.xs[column], sheet.ys[row], scene, strips)
        and sheet.is_cap(column, row)
          == any roof in scene.roofs { in_cap(roof, sheet.xs[column], sheet.ys[row]) }
    }
  }

  claim sheet.is_made_of(scene, strips)

  prove every column in 0..sheet.xs.size - 1, row in 0..sheet.ys.size - 1, x: Mm, y: Mm {
    (left, top) = (sheet.xs[column], sheet.ys[row])
    if left <= x < sheet.xs[column + 1] and top <= y < sheet.ys[row + 1] {
      belongs_at(sheet.cell(column, row), x, y, scene, strips)
        and sheet.is_cap(column, row) == any roof in scene.roofs { in_cap(roof, x, y) }
    }
  } by {
    if sheet.xs[column] <= x < sheet.xs[column + 1] and sheet.ys[row] <= y < sheet.ys[row + 1] {
      is_like_its_top_left(sheet, scene, strips, column, row, x, y)
    }
  }
}

proof fn is_like_its_top_left(
  sheet: Sheet,
  scene: Scene,
  strips: [Strip],
  column: Size,
  row: Size,
  x: Mm,
  y: Mm,
) {
  require has_every_side(sheet.xs, strips, scene.windows, scene.roofs)
  require has_every_level(sheet.ys, strips, scene.windows, scene.roofs)
  require column < sheet.xs.size - 1 and row < sheet.ys.size - 1
  require sheet.xs[column] <= x < sheet.xs[column + 1] and sheet.ys[row] <= y < sheet.ys[row + 1]

  spec left = sheet.xs[column]
  spec top = sheet.ys[row]
  claim every roof in scene.roofs {
    in_box(roof, x, y) == in_box(roof, left, top) and in_cap(roof, x, y) == in_cap(roof, left, top)
  }

  claim every window in scene.windows {
    in_straight_part(window, x, y) == in_straight_part(window, left, top)
      and in_curve(window, x, y) == in_curve(window, left, top)
  }

  claim every strip in strips {
    (strip.left <= x < strip.right) == (strip.left <= left < strip.right)
      and every face in strip.profile.faces {
        (face.start <= y < face.end) == (face.start <= top < face.end)
      }
  }
}

// The paper on both sides of a grid line is in one strip, whose faces are hinged.
proof fn strips_only_turn_at_hinges(sheet: Sheet, scene: Scene, strips: [Strip]) {
  require fill_the_sheet(strips, scene.card) and sheet.is_made_of(scene, strips)
  require every roof in scene.roofs { have_a_top_for(strips, roof) }
  claim sheet.folds_meet(scene.roofs)

  prove every column in 0..sheet.xs.size - 1 {
    every row in 1..sheet.ys.size - 1 {
      can_follow(sheet.cell(column, row - 1), sheet.cell(column, row), sheet.ys[row])
        or any roof in scene.roofs { is_back_of(roof, sheet.xs[column], sheet.ys[row]) }
    }
  } by {
    x = sheet.xs[column]
    y = sheet.ys[row]
    prove belongs_at(sheet.cell(column, row - 1), x, y - 0.001, scene, strips)
    prove belongs_at(sheet.cell(column, row), x, y, scene, strips)
    some_face_has(scene.card, strips, x, y)
  }
}

// Every strip begins with the wall and ends with the floor.
proof fn ends_are_wall_and_floor(sheet: Sheet, scene: Scene, strips: [Strip]) {
  require fill_the_sheet(strips, scene.card) and sheet.is_made_of(scene, strips)
  require every roof in scene.roofs { have_a_top_for(strips, roof) }
  claim sheet.has_wall_and_floor()

  prove belongs_at(sheet.cell(0, 0), -scene.card.side(), -scene.card.height, scene, strips)
  prove belongs_at(
    sheet.cell(0, sheet.ys.size - 2),
    -scene.card.side(),
    scene.card.height - 0.001,
    scene,
    strips,
  )
}

// Roofs that share any paper are cut from one face, and so they rise from one fold.
proof fn overlapping_roofs_are_flush(scene: Scene, strips: [Strip]) {
  require fill_the_sheet(strips, scene.card)
  require every roof in scene.roofs { have_a_top_for(strips, roof) }
  claim every one in scene.roofs, other in scene.roofs, x: Mm, y: Mm {
    if is_on_sheet(scene.card, x, y) and in_box(one, x, y) and in_box(other, x, y) {
      one.depth == other.depth
    }
  } by {
    some_face_has(scene.card, strips, x, y)
  }
}

spec fn is_on_sheet(card: Card, x: Mm, y: Mm) -> Bool {
  -card.side() <= x < card.side() and -card.height <= y < card.height
}

proof fn some_face_has(card: Card, strips: [Strip], x: Mm, y: Mm) {
  require fill_the_sheet(strips, card) and is_on_sheet(card, x, y)
  claim any strip in strips {
    strip.left <= x < strip.right and any face in strip.profile.faces { face.start <= y < face.end }
  }

  prove any strip in strips { strip.left <= x < strip.right }

  if strips.first_where(strip => strip.left <= x < strip.right) is some(strip) {
    prove any face in strip.profile.faces { face.start <= y < face.end }
  }
}

// Each cell of paper is part of a face or of a roof, and those stay inside.
proof fn paper_stays_inside(sheet: Sheet, scene: Scene, strips: [Strip]) {
  require fill_the_sheet(strips, scene.card) and sheet.is_made_of(scene, strips)
  require every roof in scene.roofs { roof_fits(roof, scene.card) }
  claim sheet.closes_inside(scene.card)

  prove every column in 0..sheet.xs.size - 1 {
    every row in 0..sheet.ys.size - 1 {
      if sheet.cell(column, row) is :paper(plane) {
        stays_inside(
          Face { plane, start: sheet.ys[row], end: sheet.ys[row + 1] },
          scene.card.height,
        )
      }
    }
  } by {
    x = sheet.xs[column]
    first = sheet.ys[row]
    last = sheet.ys[row + 1] - 0.001
    prove belongs_at(sheet.cell(column, row), x, first, scene, strips)
    prove belongs_at(sheet.cell(column, row), x, last, scene, strips)
    some_face_has(scene.card, strips, x, first)
    some_face_has(scene.card, strips, x, last)
  }
}
