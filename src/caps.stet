// Checks the caps of roofs, which are gables' slopes and domes' half circles. The other checks only
// see the box around a roof.
import ./findings { Findings }
import ./geometry { Mm, diagonal, floor, inside_circle }
import ./grid { Cells }
import ./places { Place }
import ./problems { Problem }
import ./scenes { Length, Rectangle, Roof, Scene, Window }
import ./sheets { Cell, Sheet }

// Where a cap's box touches any other line, the paper between them may taper to nothing.
pub fn crowding_problems(sheet: Sheet, scene: Scene) -> List<Problem> {
  var blocks = Set<Size>()
  for _, row in rows_by_depth(scene.roofs) {
    var covered_to = row[0].left
    for at, roof in row {
      overlaps =
        roof.left < covered_to or (row.get(at + 1) is some(next) and next.left < roof.right)
      if roof.has_cap() and (overlaps or not has_top_all_around(sheet, roof)) {
        blocks.add(roof.block)
      }

      covered_to = max(covered_to, roof.right)
    }
  }

  blocks.map(block => Problem.crowded_cap(scene.blocks[block].name))
}

// Each row runs from left to right. A strip has only one front at each depth, so roofs in a row
// that share an x also share paper.
fn rows_by_depth(roofs: [Roof]) -> Map<Length, List<Roof>> {
  roofs.sorted_by(roof => roof.left).group_by(roof => roof.depth)
}

fn has_top_all_around(sheet: Sheet, roof: Roof) -> Bool {
  cells = sheet.cells_in(roof.box())
  (left, right, back) = (cells.left - 1, cells.right, cells.top - 1)
  top = Cell.paper(:level(roof.bottom))
  for row in back..cells.bottom {
    if sheet.cell(left, row) != top or sheet.cell(right, row) != top { return false }
  }

  for column in left..right {
    if sheet.cell(column, back) != top { return false }
  }

  true
}

// Reports paper that's too thin beside a cap. No cap may be crowded.
pub fn thinness_problems(sheet: Sheet, scene: Scene) -> List<Problem> {
  windows_too_near(scene) + blocks_too_near(sheet, scene)
}

// Reports the least paper that each line's windows leave under each block's caps, if it's too thin.
fn windows_too_near(scene: Scene) -> List<Problem> {
  rows = rows_by_depth(scene.roofs.filter(roof => roof.has_cap()))
  var found = Findings<(Int, Size), ()>(scene.card.thinnest)
  for window in scene.windows {
    row = rows.get(window.depth) else continue
    for roof in nearest(row, window) {
      // A window that reaches the cap has cut through the last of the paper there.
      size: Mm = match clearance(roof, window.box()) {
        :apart(distance) => distance
        :touching => 0
      }

      found.note((window.line, roof.block), size, ())
    }
  }

  found.thinnest.map(((line, block), finding) => {
    Problem.near_cap(line, scene.blocks[block].name, finding.size, found.limit)
  })
}

// The roofs over a window, and the next one on each side. If any beyond that is too near, then the
// one in between is itself too narrow, and the scene is refused for that.
fn nearest(row: [Roof], window: Window) -> [Roof] {
  first = row.partition_point(roof => roof.right <= window.left)
  end = row.partition_point(roof => roof.left < window.right)
  row[max(first - 1, 0)..min(end + 1, row.size)]
}

// Reports the least paper that deeper blocks leave under each block's gables, if it's too thin. A
// dome is nearest to such a block at one of its ends, so its box measures it truly.
fn blocks_too_near(sheet: Sheet, scene: Scene) -> List<Problem> {
  var found = Findings<Size, Place>(scene.card.thinnest)
  for roof in scene.roofs.filter(each => each.shape == :gable) {
    cells = sheet.cells_in(roof.box())
    (first, last) = columns_near(sheet, cells, roof.depth)
    for column in first..=last {
      place = deeper_paper(sheet, column, cells.bottom, roof.depth) else continue
      match clearance(roof, opening_below(place, sheet.xs[column + 1], roof.depth)) {
        :apart(distance) => found.note(roof.block, distance, place)
        // A cut that carries on from the end of a slope has no paper between it and the slope.
        :touching => {}
      }
    }
  }

  found.thinnest.map((block, finding) => {
    other = finding.detail.owner(scene.blocks)
    Problem.near_gable(other, scene.blocks[block].name, finding.size, found.limit)
  })
}

// The columns under a roof and the folds at its feet, and one more at each side. What's beyond
// those has more than this front between it and the roof.
fn columns_near(sheet: Sheet, roof: Cells, depth: Length) -> (Int, Int) {
  var first = roof.left - 1, last = roof.right
  while folds_down(sheet, first, roof.bottom, depth) { first -= 1 }
  while folds_down(sheet, last, roof.bottom, depth) { last += 1 }
  (first, last)
}

fn folds_down(sheet: Sheet, column: Int, row: Int, depth: Length) -> Bool {
  sheet.has_fold_above(column, row) and sheet.cell(column, row) == :paper(:upright(depth))
}

// Goes down a column to the first paper that isn't in the front at this depth. It's none unless
// that's a block which stands before the front.
fn deeper_paper(sheet: Sheet, column: Int, first_row: Int, depth: Length) -> Place? {
  for row in first_row..sheet.ys.size - 1 {
    if sheet.cell(column, row) is :paper(plane) and plane != :upright(depth) {
      place = Place { plane, x: sheet.xs[column], y: sheet.ys[row] }
      return if plane != floor and plane.spot(place.y).out >= depth { place } else { none }
    }
  }

  none
}

// What a deeper block takes from a front, from where its paper begins down to the floor.
fn opening_below(place: Place, right: Mm, depth: Length) -> Rectangle {
  floor_height: Mm = 0
  Rectangle { left: place.x, right, bottom: floor_height, top: depth - place.y, depth }
}

// An opening that crosses a cap, or lies beyond it, counts as touching it.
type Clearance = apart(Length) | touching

fn clearance(roof: Roof, opening: Rectangle) -> Clearance {
  distance = distance_to_cap(roof, opening)
  if distance > 0 { :apart(distance) } else { :touching }
}

// The shortest distance from an opening in a front to a cap, rounded down. It's 0 if they touch.
fn distance_to_cap(roof: Roof, opening: Rectangle) -> Mm {
  Rectangle { left, right, bottom, top, .. } = opening

  // A cap is symmetrical, so fold the opening onto its right half, and measure from the middle of
  // the cap's base.
  (half, rise) = (roof.half_width(), roof.top - roof.spring())
  middle = roof.left + half
  (inner, outer) = (max(max(left - middle, middle - right), 0), max(middle - left, right - middle))
  (low, high) = (bottom - roof.spring(), top - roof.spring())

  to_end = diagonal(half - half.clamp(inner, outer), max(max(low, -high), 0))

  // Beside the box, only the cap's end matters. Any higher, the block's top lies between the
  // opening and the box, and is measured like other paper.
  if inner >= half { return to_end }
  if roof.shape == :gable {
    return min(to_end, under_slope(min(outer, half), high, half, rise))
  }

  if high > 0 { max(inside_circle(outer, high, half), 0) } else { to_end }
}

// How far (x, y) is under the slope from (half, 0) to (0, rise).
fn under_slope(x: Mm, y: Mm, half: Mm, rise: Mm) -> Mm {
  (run, climb) = (i128(half.units), i128(rise.units))
  (inward, upward) = (i128((half - x).units), i128(y.units))
  squared_length = run * run + climb * climb
  along = inward * run + upward * climb
  under = inward * climb - upward * run
  if under <= 0 { return 0 }
  if along <= 0 { return diagonal(half - x, y) }
  Mm.units(Int(under * under / squared_length).isqrt())
}
