// Why what's known of the strips is also true of the grid.
part of sheets

// Nothing begins or ends inside a cell, so all of it is like its top left corner.
proof fn corners_stand_for_cells(sheet: Sheet, card: Card, strips: [Strip], windows: [Window]) {
  require sheet.spans(card)
  require has_every_side(sheet.xs, strips, windows) and has_every_level(sheet.ys, strips, windows)
  require every column in 0..sheet.xs.size - 1 {
    every row in 0..sheet.ys.size - 1 {
      belongs_at(sheet.cell(column, row), sheet.xs[column], sheet.ys[row], strips, windows)
    }
  }

  claim sheet.is_made_of(card, strips, windows)
}

// The paper on both sides of a grid line is in one strip, whose faces are hinged.
proof fn strips_only_turn_at_hinges(sheet: Sheet, card: Card, strips: [Strip], windows: [Window]) {
  require fill_the_sheet(strips, card) and sheet.is_made_of(card, strips, windows)
  claim sheet.folds_meet()

  prove every column in 0..sheet.xs.size - 1 {
    every row in 1..sheet.ys.size - 1 {
      can_follow(sheet.cell(column, row - 1), sheet.cell(column, row), sheet.ys[row])
    }
  } by {
    x = sheet.xs[column]
    y = sheet.ys[row]
    prove belongs_at(sheet.cell(column, row - 1), x, y - 0.001, strips, windows)
    prove belongs_at(sheet.cell(column, row), x, y, strips, windows)
    prove any strip in strips { strip.left <= x < strip.right }
    if strips.first_where(strip => strip.left <= x < strip.right) is some(strip) {
      prove any face in strip.profile.faces { face.start <= y < face.end }
    }
  }
}

// Every strip begins with the wall and ends with the floor.
proof fn corners_are_flat(sheet: Sheet, card: Card, strips: [Strip], windows: [Window]) {
  require fill_the_sheet(strips, card) and sheet.is_made_of(card, strips, windows)
  claim sheet.has_wall_and_floor()

  prove belongs_at(sheet.cell(0, 0), -card.side(), -card.height, strips, windows)
  prove belongs_at(
    sheet.cell(0, sheet.ys.size - 2),
    -card.side(),
    card.height - 0.001,
    strips,
    windows,
  )
}
