// The flat pieces of paper that are left between the cuts and folds, and the folds that join them.
part proofs/panels

import graph { UnionFind }
import ./places { Place }
import ./sheets { Sheet }

// Two panels that share a fold. The upper one is nearer the top of the sheet.
pub data Hinge { upper: Size, lower: Size }

// A panel is known by its position in `places`, which has where each begins, at its top left.
pub type Panels {
  pub readonly places: List<Place>,
  rows: List<List<Size?>>,  // The panel of each cell of the sheet.
}

// Whether each cell of paper has a panel, and the cells of a panel are one flat piece.
pub spec fn Panels.divide(self, sheet: Sheet) -> Bool {
  @rows.size == sheet.ys.size - 1
    and (every column: Int, row: Int {
      (@at(column, row) is not none) == (sheet.cell(column, row) is :paper(_))
        and (@at(column, row) is none or (@at(column, row) else 0) < @places.size)
    })
    and every column: Int, row: Int, far_column: Int, far_row: Int {
      if @at(column, row) is not none and @at(column, row) == @at(far_column, far_row) {
        are_one_piece(sheet, (column, row), (far_column, far_row))
      }
    }
}

// Whether two cells can't be parted without tearing flat paper.
spec fn are_one_piece(sheet: Sheet, one: (Int, Int), other: (Int, Int)) -> Bool {
  sheet.cell(one.0, one.1) == sheet.cell(other.0, other.1) and every part: SpecSet<(Int, Int)> {
    if keeps_flat_paper_whole(part, sheet) { part.has(one) == part.has(other) }
  }
}

// Whether a set of cells has, with any paper, all of the paper that's flat with it and next to it.
pub spec fn keeps_flat_paper_whole(part: SpecSet<(Int, Int)>, sheet: Sheet) -> Bool {
  every column in 0..sheet.xs.size - 1, row in 0..sheet.ys.size - 1 {
    cell = sheet.cell(column, row)
    if cell is :paper(_) {
      (cell != sheet.cell(column - 1, row)
          or part.has((column, row)) == part.has((column - 1, row)))
        and (cell != sheet.cell(column, row - 1)
          or part.has((column, row)) == part.has((column, row - 1)))
    }
  }
}

pub fn Panels.of(sheet: Sheet) -> Panels {
  claim result.divide(sheet)

  width = sheet.xs.size - 1
  var joined = join_cells(sheet), by_root = Map<Size, Size>()
  spec sets = joined
  var places = List<Place>(), rows = List<List<Size?>>()
  for row in 0..sheet.ys.size - 1 {
    invariant rows.size == row and every done in 0..row {
      rows[done].size == width and are_labels(rows[done], done, sheet, sets, by_root)
    }

    var labels = List<Size?>()
    for column in 0..width {
      invariant every k: Int { joined.smallest_in_set(k) == sets.smallest_in_set(k) }
      invariant numbers_once(by_root, places.size)
      invariant every done in 0..row { are_labels(rows[done], done, sheet, sets, by_root) }
      invariant labels.size == column and are_labels(labels, row, sheet, sets, by_root)

      :paper(plane) = sheet.cell(column, row) else {
        labels.push(none)
        continue
      }

      panel = by_root.get_or_insert(joined.find(row * width + column), places.size)
      if panel == places.size {
        places.push(Place { plane, x: sheet.xs[column], y: sheet.ys[row] })
      }

      labels.push(panel)
    }

    rows.push(labels)
  }

  Panels { places, rows }
}

// Joins neighbors that have no line between them.
fn join_cells(sheet: Sheet) -> UnionFind {
  claim joins_only_pieces(result, sheet)

  var joined = UnionFind()
  proof positions_differ(sheet.xs.size - 1, sheet.ys.size - 1)
  for row in 0..sheet.ys.size - 1 {
    for column in 0..sheet.xs.size - 1 {
      cell = sheet.cell(column, row)
      if cell is not :paper(_) { continue }
      here = (column, row)
      if cell == sheet.cell(column - 1, row) { join(edit joined, sheet, here, (column - 1, row)) }
      if cell == sheet.cell(column, row - 1) { join(edit joined, sheet, here, (column, row - 1)) }
    }
  }

  joined
}

// Cells are numbered row by row.
fn join(edit joined: UnionFind, sheet: Sheet, one: (Int, Int), other: (Int, Int)) {
  proved require sheet.cell(one.0, one.1) is :paper(_) and are_one_piece(sheet, one, other)
  proved require joins_only_pieces(joined, sheet)
  claim joins_only_pieces(joined, sheet)

  width = sheet.xs.size - 1
  _ = joined.union(one.1 * width + one.0, other.1 * width + other.0)
}

// This is none for a hole, or a cell that's off the sheet.
pub fn Panels.at(self, column: Int, row: Int) -> Size? {
  labels = try @rows.get(row)
  try labels.get(column)
}

pub fn Panels.wall(self) -> Size { @at(0, 0) else panic("the sheet begins with the wall") }

pub fn Panels.floor(self) -> Size {
  @at(0, @rows.size - 1) else panic("the sheet ends with the floor")
}

// The fold along a cell's top edge, if it has one.
pub fn Panels.hinge_above(self, sheet: Sheet, column: Int, row: Int) -> Hinge? {
  upper = try @at(column, row - 1)
  lower = try @at(column, row)
  if upper != lower and sheet.has_fold_above(column, row) { Hinge { upper, lower } } else { none }
}

// Whether a cell of `target` is just across a fold from one of `source`: below it if `step` is 1,
// or above if it's -1.
pub spec fn Panels.joins(self, sheet: Sheet, source: Size, target: Size, step: Int) -> Bool {
  any column: Int, row: Int, next: Int {
    next == row + step
      and @at(column, row) == source
      and @at(column, next) == target
      and sheet.is_hinged(column, max(row, next))
  }
}

// Each pair is listed once, from the top of the sheet down.
pub fn Panels.hinges(self, sheet: Sheet) -> List<Hinge> {
  claim every hinge in result { @joins(sheet, hinge.upper, hinge.lower, 1) }
  claim every hinge in result { @joins(sheet, hinge.lower, hinge.upper, -1) }

  var found = Set<Hinge>()
  for row, labels in @rows {
    invariant every hinge in found { @joins(sheet, hinge.upper, hinge.lower, 1) }

    for column in 0..labels.size {
      if @hinge_above(sheet, column, row) is some(hinge) { found.add(hinge) }
    }
  }

  found.keys()
}
