// Checks the caps of roofs, which are gables' slopes and domes' half circles. The other checks only
// see the box around a roof.
import ./problems { Problem }
import ./scenes { Length, Roof, Scene }
import ./sheets { Cell, Sheet }

// Where a cap's box touches any other line, the paper between them may taper to nothing.
pub fn crowding_problems(sheet: Sheet, scene: Scene) -> List<Problem> {
  var blocks = Set<Size>()
  for _, row in rows_by_depth(scene.roofs) {
    var covered_to = row[0].left
    for at, roof in row {
      overlaps =
        roof.left < covered_to or (row.get(at + 1) is some(next) and next.left < roof.right)
      if roof.has_cap() and (overlaps or not has_top_all_around(sheet, roof)) {
        blocks.add(roof.block)
      }

      covered_to = max(covered_to, roof.right)
    }
  }

  blocks.map(block => Problem.crowded_cap(scene.blocks[block].name))
}

// Each row runs from left to right. A strip has only one front at each depth, so roofs in a row
// that share an x also share paper.
fn rows_by_depth(roofs: [Roof]) -> Map<Length, List<Roof>> {
  roofs.sorted_by(roof => roof.left).group_by(roof => roof.depth)
}

fn has_top_all_around(sheet: Sheet, roof: Roof) -> Bool {
  (left, right) = (sheet.column_at(roof.left) - 1, sheet.column_at(roof.right))
  (back, foot) = (sheet.row_at(roof.y(roof.top)) - 1, sheet.row_at(roof.y(roof.bottom)))
  top = Cell.paper(:level(roof.bottom))
  for row in back..foot {
    if sheet.cell(left, row) != top or sheet.cell(right, row) != top { return false }
  }

  for column in left..right {
    if sheet.cell(column, back) != top { return false }
  }

  true
}
