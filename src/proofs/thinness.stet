// Why measuring the hinges between panels measures every fold of the sheet.
part of thinness

proof fn folds_are_runs(sheet: Sheet, panels: Panels, row: Int, folds: [Run<Hinge>], limit: Mm) {
  require panels.divide(sheet) and row >= 0
  require are_runs(
    folds,
    sheet.xs,
    sheet.xs.size - 1,
    column => panels.hinge_above(sheet, column, row),
  )
  claim if every fold in folds { fold.end - fold.start >= limit } {
    has_long_folds(sheet, row, limit)
  }

  prove every column in 0..sheet.xs.size - 1 {
    if sheet.is_hinged(column, row) { panels.hinge_above(sheet, column, row) is not none }
  }

  prove every column in 0..sheet.xs.size - 1, other in 0..sheet.xs.size - 1 {
    if panels.hinge_above(sheet, column, row) is not none
        and panels.hinge_above(sheet, column, row) == panels.hinge_above(sheet, other, row) {
      sheet.cell(other, row - 1) == sheet.cell(column, row - 1)
        and sheet.cell(other, row) == sheet.cell(column, row)
    }
  }
}
