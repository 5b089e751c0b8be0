// Finds the straight cuts and the folds, which lie wherever neighboring cells of the sheet differ.
import ./geometry { Mm }
import ./grid { runs }
import ./scenes { Card }
import ./sheets { Cell, Sheet }

// An outward fold is a mountain that points at the viewer, and an inward fold is a valley.
pub type Kind = cut | outward | inward

pub data Line { kind: Kind, x1: Mm, y1: Mm, x2: Mm, y2: Mm }

pub fn Line.is_outline(self, card: Card) -> Bool {
  if @x1 == @x2 { @x1.abs() == card.side() } else { @y1.abs() == card.height }
}

// Whether the lines are all on the grid, and each side of each cell has the line that it needs, and
// no other.
pub spec fn trace(lines: [Line], sheet: Sheet) -> Bool {
  (every line in lines { is_on_grid(line, sheet) })
    and (every row in 0..sheet.ys.size { trace_across(lines, sheet, row) })
    and every column in 0..sheet.xs.size { trace_down(lines, sheet, column) }
}

spec fn is_on_grid(line: Line, sheet: Sheet) -> Bool {
  Line { x1, y1, x2, y2, .. } = line
  sheet.xs.has(x1)
    and sheet.xs.has(x2)
    and sheet.ys.has(y1)
    and sheet.ys.has(y2)
    and ((x1 < x2 and y1 == y2) or (x1 == x2 and y1 < y2))
}

spec fn trace_across(lines: [Line], sheet: Sheet, row: Int) -> Bool {
  0 <= row < sheet.ys.size and every column in 0..sheet.xs.size - 1 {
    needed = needed_across(sheet, column, row)
    are_just(
      needed,
      lines,
      line => line.y1 == sheet.ys[row] and line.x1 <= sheet.xs[column] < line.x2,
    )
  }
}

spec fn trace_down(lines: [Line], sheet: Sheet, column: Int) -> Bool {
  0 <= column < sheet.xs.size and every row in 0..sheet.ys.size - 1 {
    needed = needed_down(sheet, column, row)
    are_just(
      needed,
      lines,
      line => line.x1 == sheet.xs[column] and line.y1 <= sheet.ys[row] < line.y2,
    )
  }
}

spec fn are_just(needed: Kind?, lines: [Line], is_here: fn(Line) -> Bool) -> Bool {
  (every line in lines {
    if is_here(line) { needed == line.kind }
  }) and (needed is none or any line in lines { is_here(line) })
}

// Paper that carries on down the sheet is never cut. It folds where it turns a corner, and is cut
// where the two sides go to different places, as they do at the back of a roof. A roof's cap has
// its own cut, in place of any around its box.
spec fn needed_across(sheet: Sheet, column: Size, row: Size) -> Kind? {
  is_hinged = sheet.is_hinged(column, row)
  match (sheet.cell(column, row - 1), sheet.cell(column, row)) {
    (:paper(_), :hole) | (:hole, :paper(_)) => :cut
    (:paper(:level(_)), :paper(:upright(_))) if is_hinged => :outward
    (:paper(:upright(_)), :paper(:level(_))) if is_hinged => :inward
    (:paper(one), :paper(other)) if one != other and not sheet.is_cap(column, row) => :cut
    else => none
  }
}

// Paper is cut from the paper beside it unless they're flush, or one is a cap.
spec fn needed_down(sheet: Sheet, column: Size, row: Size) -> Kind? {
  has_cap = sheet.is_cap(column - 1, row) or sheet.is_cap(column, row)
  match (sheet.cell(column - 1, row), sheet.cell(column, row)) {
    (:paper(_), :hole) | (:hole, :paper(_)) => :cut
    (:paper(one), :paper(other)) if one != other and not has_cap => :cut
    else => none
  }
}

// Each line is as long as it can be. The horizontal ones come first, from the top down.
pub fn find(sheet: Sheet) -> List<Line> {
  claim trace(result, sheet)

  var found = List<Line>()
  for row in 0..sheet.ys.size {
    invariant every line in found {
      is_on_grid(line, sheet) and line.x1 < line.x2 and sheet.ys[..row].has(line.y1)
    }

    // A row's lines all lie on that row, so they can't spoil an earlier one.
    invariant every done in 0..row { trace_across(found, sheet, done) }

    found += find_across(sheet, row)
  }

  for column in 0..sheet.xs.size {
    invariant every line in found {
      is_on_grid(line, sheet) and (line.y1 == line.y2 or sheet.xs[..column].has(line.x1))
    }

    found += find_down(sheet, column)
  }

  found
}

fn find_across(sheet: Sheet, row: Int) -> List<Line> {
  claim trace_across(result, sheet, row)
  claim every line in result {
    is_on_grid(line, sheet) and line.y1 == sheet.ys[row] == line.y2
  }

  y = sheet.ys[row]
  runs(sheet.xs, column => across(sheet, column, row))
    .map(run => Line { kind: run.value, x1: run.start, y1: y, x2: run.end, y2: y })
}

fn find_down(sheet: Sheet, column: Int) -> List<Line> {
  claim trace_down(result, sheet, column)
  claim every line in result {
    is_on_grid(line, sheet) and line.x1 == sheet.xs[column] == line.x2
  }

  x = sheet.xs[column]
  runs(sheet.ys, row => down(sheet, column, row))
    .map(run => Line { kind: run.value, x1: x, y1: run.start, x2: x, y2: run.end })
}

fn are_divided(a: Cell, b: Cell) -> Bool { a != b and a != :curve and b != :curve }

// The line along a cell's top edge.
fn across(sheet: Sheet, column: Int, row: Int) -> Kind? {
  (upper, lower) = (sheet.cell(column, row - 1), sheet.cell(column, row))
  if not are_divided(upper, lower) { return none }
  (:paper(above), :paper(_)) = (upper, lower) else return :cut
  if sheet.has_fold_above(column, row) {
    return if above is :level(_) { :outward } else { :inward }
  }

  if sheet.is_cap(column, row) { none } else { :cut }
}

// The line down a cell's left edge. A fold that way would stop the card from closing.
fn down(sheet: Sheet, column: Int, row: Int) -> Kind? {
  (left, right) = (sheet.cell(column - 1, row), sheet.cell(column, row))
  if not are_divided(left, right) { return none }
  if left == :hole or right == :hole { return :cut }
  if sheet.is_cap(column - 1, row) or sheet.is_cap(column, row) { none } else { :cut }
}
