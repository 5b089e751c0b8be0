// Looks for paper that's too thin to survive.
import ./geometry { Mm }
import ./grid { runs }
import ./panels { Panels }
import ./places { Place }
import ./problems { Problem }
import ./scenes { Scene }
import ./sheets { Sheet }

// One measurement across a panel, taken from the point (x, y) on the sheet.
data Span { panel: Size, x: Mm, y: Mm, size: Mm }

// Reports the thinnest place in each panel that has one under the card's limit.
pub fn find_problems(sheet: Sheet, pieces: Panels, scene: Scene) -> List<Problem> {
  limit = scene.card.thinnest
  var thinnest = Map<Size, Span>()
  measure(sheet, pieces, limit, span => {
    if span.size < (thinnest.get(span.panel)?.size else limit) { thinnest[span.panel] = span }
  })

  thinnest.values().sorted_by(span => span.panel).map(span => {
    place = Place { plane: pieces.corners[span.panel].plane, x: span.x, y: span.y }
    Problem.too_thin(place.part(scene.blocks), place.position(), span.size, limit)
  })
}

// A panel's edges are all square, so it's thinnest along a row, down a column, or between two
// corners that point at each other. It can also tear off at a fold that's too short.
fn measure(sheet: Sheet, pieces: Panels, limit: Mm, report: fn(Span)) {
  for row, y in sheet.ys {
    for run in runs(sheet.xs, column => pieces.at(column, row)) {
      report(Span { panel: run.value, x: run.start, y, size: run.end - run.start })
    }

    for fold in runs(sheet.xs, column => pieces.hinge_above(column, row)) {
      report(Span { panel: fold.value.lower, x: fold.start, y, size: fold.end - fold.start })
    }
  }

  for column, x in sheet.xs {
    for run in runs(sheet.ys, row => pieces.at(column, row)) {
      report(Span { panel: run.value, x, y: run.start, size: run.end - run.start })
    }

    for row in 0..sheet.ys.size {
      for sideways in [1, -1] {
        measure_necks(sheet, pieces, Corner { column, row, sideways, down: 1 }, limit, report)
      }
    }
  }
}

// A crossing of the grid's lines, and a diagonal direction from it, where each step is 1 or -1.
data Corner { column: Int, row: Int, sideways: Int, down: Int }

// The panel that the corner juts into, if one has all of the cells around it but the one behind it.
fn Corner.juts_into(self, pieces: Panels) -> Size? {
  (column_ahead, column_behind) = if @sideways > 0 {
    (@column, @column - 1)
  } else {
    (@column - 1, @column)
  }

  (row_ahead, row_behind) = if @down > 0 { (@row, @row - 1) } else { (@row - 1, @row) }
  panel = try pieces.at(column_ahead, row_ahead)
  juts = pieces.at(column_behind, row_behind) != panel
    and pieces.at(column_ahead, row_behind) == panel
    and pieces.at(column_behind, row_ahead) == panel
  if juts { panel } else { none }
}

// Measures from a corner to each nearby one that points back at it.
fn measure_necks(sheet: Sheet, pieces: Panels, corner: Corner, limit: Mm, report: fn(Span)) {
  panel = corner.juts_into(pieces) else return
  x = sheet.xs[corner.column]
  y = sheet.ys[corner.row]
  for row in corner.row..sheet.ys.partition_point(each => each < y + limit) {
    var column = corner.column
    while sheet.xs.get(column) is some(far_x) and (far_x - x).abs() < limit {
      facing = Corner { column, row, sideways: -corner.sideways, down: -1 }
      if facing.juts_into(pieces) == panel {
        report(Span { panel, x, y, size: diagonal(far_x - x, sheet.ys[row] - y) })
      }

      column += corner.sideways
    }
  }
}

// This rounds down, so a neck that's just under the limit can't pass.
fn diagonal(width: Mm, height: Mm) -> Mm {
  Mm.units((width.units * width.units + height.units * height.units).isqrt())
}
