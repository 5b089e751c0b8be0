// Looks for paper that's too thin to survive.
part proofs/thinness

import ./corners
import ./findings { Finding, Findings }
import ./geometry { Mm, diagonal }
import ./grid { Run, are_runs, runs }
import ./panels { Hinge, Panels }
import ./places { Place }
import ./problems { Problem }
import ./scenes { Scene }
import ./sheets { Sheet }

// The point of the sheet that a measurement was taken from.
data Start { x: Mm, y: Mm }

// The thinnest place so far in each panel.
type ByPanel = Findings<Size, Start>

// Reports the thinnest place in each panel that has one under the card's limit.
pub fn find_problems(sheet: Sheet, panels: Panels, scene: Scene) -> List<Problem> {
  proved require panels.divide(sheet)
  claim if result.is_empty() { is_sturdy(sheet, scene.card.thinnest) }
  claim if result.is_empty() { has_room_at_curves(scene, scene.card.thinnest) }

  limit = scene.card.thinnest
  var found = measure(sheet, panels, limit)
  measure_to_curves(edit found, panels, scene)
  found.thinnest.entry_list().sorted_by(entry => entry.key).map(entry => {
    Finding { size, detail: start } = entry.value
    place = Place { plane: panels.places[entry.key].plane, x: start.x, y: start.y }
    Problem.too_thin(place.part(scene.blocks), place.position(), size, limit)
  })
}

// On the grid, a panel's edges are all square, so it's thinnest along a row, down a column, or
// across a diagonal neck. It can also tear off at a fold that's too short.
fn measure(sheet: Sheet, panels: Panels, limit: Mm) -> ByPanel {
  proved require panels.divide(sheet)
  claim result.limit == limit
  claim if result.thinnest.is_empty() { is_sturdy(sheet, limit) }

  var found = ByPanel(limit)
  for row in 0..sheet.ys.size {
    invariant if found.thinnest.is_empty() {
      every done in 0..row {
        is_wide(sheet, done, limit) and has_long_folds(sheet, done, limit)
      }
    }

    measure_row(edit found, sheet, panels, row)
    measure_folds(edit found, sheet, panels, row)
  }

  for column in 0..sheet.xs.size {
    invariant if found.thinnest.is_empty() {
      (every done in 0..sheet.ys.size {
        is_wide(sheet, done, limit) and has_long_folds(sheet, done, limit)
      }) and every done in 0..column { is_tall(sheet, done, limit) }
    }

    measure_column(edit found, sheet, panels, column)
    for row in 0..sheet.ys.size {
      for sideways in [1, -1] {
        measure_necks(edit found, sheet, panels, Ray { column, row, sideways, down: 1 })
      }
    }
  }

  found
}

fn measure_row(edit found: ByPanel, sheet: Sheet, panels: Panels, row: Int) {
  proved require panels.divide(sheet)
  claim found.limit == old found.limit
  claim if found.thinnest.is_empty() {
    (old found.thinnest).is_empty() and is_wide(sheet, row, found.limit)
  }

  for run in runs(sheet.xs, column => panels.at(column, row)) {
    found.note(run.value, run.end - run.start, Start { x: run.start, y: sheet.ys[row] })
  }
}

fn measure_folds(edit found: ByPanel, sheet: Sheet, panels: Panels, row: Int) {
  proved require panels.divide(sheet) and row >= 0
  claim found.limit == old found.limit
  claim if found.thinnest.is_empty() {
    (old found.thinnest).is_empty() and has_long_folds(sheet, row, found.limit)
  }

  folds = runs(sheet.xs, column => panels.hinge_above(sheet, column, row))
  proof folds_are_runs(sheet, panels, row, folds, found.limit)
  for fold in folds {
    found.note(fold.value.lower, fold.end - fold.start, Start { x: fold.start, y: sheet.ys[row] })
  }
}

fn measure_column(edit found: ByPanel, sheet: Sheet, panels: Panels, column: Int) {
  proved require panels.divide(sheet)
  claim found.limit == old found.limit
  claim if found.thinnest.is_empty() {
    (old found.thinnest).is_empty() and is_tall(sheet, column, found.limit)
  }

  for run in runs(sheet.ys, row => panels.at(column, row)) {
    found.note(run.value, run.end - run.start, Start { x: sheet.xs[column], y: run.start })
  }
}

// The wall and the floor are nearest to the sheet's rounded corners at the outer end of a block's
// fold.
fn measure_to_curves(edit found: ByPanel, panels: Panels, scene: Scene) {
  claim if found.thinnest.is_empty() {
    (old found.thinnest).is_empty() and has_room_at_curves(scene, old found.limit)
  }

  for block in scene.blocks {
    x = block.outer_side()
    if corners.room_at(scene.card, x, block.top) is some(size) {
      found.note(panels.wall(), size, Start { x, y: -block.top })
    }

    if corners.room_at(scene.card, x, block.depth) is some(size) {
      found.note(panels.floor(), size, Start { x, y: block.depth })
    }
  }
}

// A crossing of the grid's lines, and a diagonal direction from it, where each step is 1 or -1.
data Ray { column: Int, row: Int, sideways: Int, down: Int }

// The panel that the ray points into, if it starts at the tip of a notch in that panel. Then the
// panel has three of the four cells around the crossing, and lacks the one behind the ray.
fn Ray.notched_panel(self, panels: Panels) -> Size? {
  (column_ahead, column_behind) = if @sideways > 0 {
    (@column, @column - 1)
  } else {
    (@column - 1, @column)
  }

  (row_ahead, row_behind) = if @down > 0 { (@row, @row - 1) } else { (@row - 1, @row) }
  panel = try panels.at(column_ahead, row_ahead)
  is_at_notch = panels.at(column_behind, row_behind) != panel
    and panels.at(column_ahead, row_behind) == panel
    and panels.at(column_behind, row_ahead) == panel
  if is_at_notch { panel } else { none }
}

// Measures from the tip of a notch to each nearby one that points back at it.
fn measure_necks(edit found: ByPanel, sheet: Sheet, panels: Panels, ray: Ray) {
  claim found.limit == old found.limit
  claim if found.thinnest.is_empty() { (old found.thinnest).is_empty() }

  panel = ray.notched_panel(panels) else return
  x = sheet.xs[ray.column]
  y = sheet.ys[ray.row]

  // Looking as far as the limit would compare every pair of notches in a fine mesh.
  reach = found.size_to_beat(panel)
  for row in ray.row..sheet.ys.partition_point(each => each < y + reach) {
    var column = ray.column
    while sheet.xs.get(column) is some(far_x) and (far_x - x).abs() < reach {
      facing = Ray { column, row, sideways: -ray.sideways, down: -1 }
      if facing.notched_panel(panels) == panel {
        found.note(panel, diagonal(far_x - x, sheet.ys[row] - y), Start { x, y })
      }

      column += ray.sideways
    }
  }
}

// Whether flat paper is at least this wide and this tall everywhere, and every fold is this long.
// It doesn't cover a diagonal neck.
pub spec fn is_sturdy(sheet: Sheet, limit: Mm) -> Bool {
  (every row in 0..sheet.ys.size {
    is_wide(sheet, row, limit) and has_long_folds(sheet, row, limit)
  }) and every column in 0..sheet.xs.size { is_tall(sheet, column, limit) }
}

// Whether the outer ends of each block's folds on the wall and the floor are this far inside the
// sheet's rounded corners.
pub spec fn has_room_at_curves(scene: Scene, limit: Mm) -> Bool {
  every block in scene.blocks {
    x = max(-block.left, block.right)
    corners.clears(scene.card, x, block.top, limit)
      and corners.clears(scene.card, x, block.depth, limit)
  }
}

spec fn is_wide(sheet: Sheet, row: Int, limit: Mm) -> Bool {
  every column in 0..sheet.xs.size - 1 {
    if sheet.cell(column, row) is :paper(_) {
      goes_on(sheet.xs, column, limit, other => sheet.cell(other, row) == sheet.cell(column, row))
    }
  }
}

spec fn is_tall(sheet: Sheet, column: Int, limit: Mm) -> Bool {
  every row in 0..sheet.ys.size - 1 {
    if sheet.cell(column, row) is :paper(_) {
      goes_on(sheet.ys, row, limit, other => sheet.cell(column, other) == sheet.cell(column, row))
    }
  }
}

spec fn has_long_folds(sheet: Sheet, row: Int, limit: Mm) -> Bool {
  row >= 0 and every column in 0..sheet.xs.size - 1 {
    (upper, lower) = (sheet.cell(column, row - 1), sheet.cell(column, row))
    if sheet.is_hinged(column, row) {
      goes_on(
        sheet.xs,
        column,
        limit,
        other => sheet.cell(other, row - 1) == upper and sheet.cell(other, row) == lower,
      )
    }
  }
}

// Whether a cell is in a stretch of cells that are all alike, and that's at least this long.
spec fn goes_on(edges: [Mm], at: Int, limit: Mm, is_alike: fn(Int) -> Bool) -> Bool {
  0 <= at < edges.size and any start in edges, end in edges {
    start <= edges[at] < end and end - start >= limit and every i in 0..edges.size - 1 {
      if start <= edges[i] < end { is_alike(i) }
    }
  }
}
