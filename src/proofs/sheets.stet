// Why what's known of the strips is also true of the grid.
part of sheets

// Nothing begins or ends inside a cell, so all of it is like its top left corner.
proof fn corners_stand_for_cells(sheet: Sheet, scene: Scene, strips: [Strip]) {
  require sheet.spans(scene.card)
  require has_every_side(sheet.xs, strips, scene.windows, scene.roofs)
    and has_every_level(sheet.ys, strips, scene.windows, scene.roofs)
  require every column in 0..sheet.xs.size - 1 {
    every row in 0..sheet.ys.size - 1 {
      belongs_at(sheet.cell(column, row), sheet.xs[column], sheet.ys[row], scene, strips)
    }
  }

  claim sheet.is_made_of(scene, strips)
}

// The paper on both sides of a grid line is in one strip, whose faces are hinged.
proof fn strips_only_turn_at_hinges(sheet: Sheet, scene: Scene, strips: [Strip]) {
  require fill_the_sheet(strips, scene.card) and sheet.is_made_of(scene, strips)
  claim sheet.folds_meet(scene.roofs)

  prove every column in 0..sheet.xs.size - 1 {
    every row in 1..sheet.ys.size - 1 {
      can_follow(sheet.cell(column, row - 1), sheet.cell(column, row), sheet.ys[row])
        or any roof in scene.roofs { is_back_of(roof, sheet.xs[column], sheet.ys[row]) }
    }
  } by {
    x = sheet.xs[column]
    y = sheet.ys[row]
    prove belongs_at(sheet.cell(column, row - 1), x, y - 0.001, scene, strips)
    prove belongs_at(sheet.cell(column, row), x, y, scene, strips)
    prove any strip in strips { strip.left <= x < strip.right }
    if strips.first_where(strip => strip.left <= x < strip.right) is some(strip) {
      prove any face in strip.profile.faces { face.start <= y < face.end }
    }
  }
}

// Every strip begins with the wall and ends with the floor.
proof fn corners_are_flat(sheet: Sheet, scene: Scene, strips: [Strip]) {
  require fill_the_sheet(strips, scene.card) and sheet.is_made_of(scene, strips)
  claim sheet.has_wall_and_floor()

  prove belongs_at(sheet.cell(0, 0), -scene.card.side(), -scene.card.height, scene, strips)
  prove belongs_at(
    sheet.cell(0, sheet.ys.size - 2),
    -scene.card.side(),
    scene.card.height - 0.001,
    scene,
    strips,
  )
}
