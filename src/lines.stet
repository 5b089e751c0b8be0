// Finds the straight cuts and the folds, which lie wherever neighboring cells of the sheet differ.
import ./geometry { Mm, Plane }
import ./grid { runs }
import ./sheets { Cell, Sheet }

// An outward fold is a mountain that points at the viewer, and an inward fold is a valley.
pub type Kind = cut | outward | inward

pub data Line { kind: Kind, x1: Mm, y1: Mm, x2: Mm, y2: Mm }

// Each line is as long as it can be. The horizontal ones come first, from the top down.
pub fn find(sheet: Sheet) -> List<Line> {
  var found = List<Line>()
  for row, y in sheet.ys {
    for run in runs(
      sheet.xs,
      column => across(sheet.cell(column, row - 1), sheet.cell(column, row), y),
    ) {
      found.push(Line { kind: run.value, x1: run.start, y1: y, x2: run.end, y2: y })
    }
  }

  for column, x in sheet.xs {
    for run in runs(sheet.ys, row => down(sheet.cell(column - 1, row), sheet.cell(column, row))) {
      found.push(Line { kind: run.value, x1: x, y1: run.start, x2: x, y2: run.end })
    }
  }

  found
}

fn are_divided(a: Cell, b: Cell) -> Bool { a != b and a != :curve and b != :curve }

// The line across the sheet at `y`, between a cell and the one below it.
fn across(upper: Cell, lower: Cell, y: Mm) -> Kind? {
  if not are_divided(upper, lower) { return none }
  if (upper, lower) is (:paper(above), :paper(below)) { fold(above, below, y) } else { :cut }
}

// The line down the sheet between two cells. A fold that way would stop the card from closing.
fn down(left: Cell, right: Cell) -> Kind? {
  if are_divided(left, right) { :cut } else { none }
}

fn fold(above: Plane, below: Plane, y: Mm) -> Kind {
  // Both sides of a fold have to arrive at the same spot, or opening the card would tear it.
  require above.spot(y) == below.spot(y)

  match (above, below) {
    (:level(_), :upright(_)) => :outward
    (:upright(_), :level(_)) => :inward
    else => panic("parallel planes can't meet in a fold")
  }
}
