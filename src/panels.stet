// The flat pieces of paper that are left between the cuts and folds, and the folds that join them.
import graph { UnionFind }
import ./places { Place }
import ./sheets { Sheet }

// Two panels that share a fold. The upper one is nearer the top of the sheet.
pub data Hinge { upper: Size, lower: Size }

// A panel is known by its position in `corners`, which has the top left corner of each.
pub type Panels {
  pub readonly corners: List<Place>,
  rows: List<List<Size?>>,  // The panel of each cell of the sheet.
}

pub fn Panels.of(sheet: Sheet) -> Panels {
  width = sheet.xs.size - 1
  var joined = join_cells(sheet), by_root = Map<Size, Size>()
  var corners = List<Place>(), rows = List<List<Size?>>()
  for row in 0..sheet.ys.size - 1 {
    var labels = List<Size?>()
    for column in 0..width {
      :paper(plane) = sheet.cell(column, row) else {
        labels.push(none)
        continue
      }

      panel = by_root.get_or_insert(joined.find(row * width + column), corners.size)
      if panel == corners.size {
        corners.push(Place { plane, x: sheet.xs[column], y: sheet.ys[row] })
      }

      labels.push(panel)
    }

    rows.push(labels)
  }

  Panels { corners, rows }
}

// Joins neighbors that have no line between them. Cells are numbered row by row.
fn join_cells(sheet: Sheet) -> UnionFind {
  width = sheet.xs.size - 1
  var joined = UnionFind()
  for row in 0..sheet.ys.size - 1 {
    for column in 0..width {
      cell = sheet.cell(column, row)
      number = row * width + column
      if column > 0 and cell == sheet.cell(column - 1, row) { _ = joined.union(number, number - 1) }
      if row > 0 and cell == sheet.cell(column, row - 1) {
        _ = joined.union(number, number - width)
      }
    }
  }

  joined
}

// This is none for a hole, or a cell that's off the sheet.
pub fn Panels.at(self, column: Int, row: Int) -> Size? {
  labels = try @rows.get(row)
  try labels.get(column)
}

pub fn Panels.wall(self) -> Size { @at(0, 0) else panic("the sheet begins with the wall") }

pub fn Panels.floor(self) -> Size {
  @at(0, @rows.size - 1) else panic("the sheet ends with the floor")
}

// The fold along a cell's top edge, if it has one.
pub fn Panels.hinge_above(self, column: Int, row: Int) -> Hinge? {
  upper = try @at(column, row - 1)
  lower = try @at(column, row)
  if upper == lower { none } else { Hinge { upper, lower } }
}

// Each pair is listed once, from the top of the sheet down.
pub fn Panels.hinges(self) -> List<Hinge> {
  var found = Set<Hinge>()
  for row, labels in @rows {
    for column in 0..labels.size {
      if @hinge_above(column, row) is some(hinge) { found.add(hinge) }
    }
  }

  found.keys()
}
