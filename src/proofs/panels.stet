// Why cells only share a panel if they're one piece of paper.
part of panels

// A cell's number in the UnionFind.
spec fn position(column: Int, row: Int, width: Int) -> Int {
  opaque
  row * width + column
}

proof fn positions_differ(width: Int, height: Int) {
  claim every column in 0..width, row in 0..height, far_column in 0..width, far_row in 0..height {
    if position(column, row, width) == position(far_column, far_row, width) {
      column == far_column and row == far_row
    }
  }
}

spec fn joins_only_pieces(joined: UnionFind, sheet: Sheet) -> Bool {
  (width, height) = (sheet.xs.size - 1, sheet.ys.size - 1)
  every column in 0..width, row in 0..height, far_column in 0..width, far_row in 0..height {
    if joined.smallest_in_set(position(column, row, width))
        == joined.smallest_in_set(position(far_column, far_row, width)) {
      are_one_piece(sheet, (column, row), (far_column, far_row))
    }
  }
}

// Whether each set has a panel of its own.
spec fn numbers_once(by_root: Map<Size, Size>, count: Int) -> Bool {
  every root, panel in by_root {
    panel < count and every other_root, other in by_root { root == other_root or panel != other }
  }
}

// Whether each cell of paper in the start of a row has its set's panel.
spec fn are_labels(
  labels: [Size?],
  row: Int,
  sheet: Sheet,
  sets: UnionFind,
  by_root: Map<Size, Size>,
) -> Bool {
  0 <= row < sheet.ys.size - 1 and labels.size < sheet.xs.size and every column in 0..labels.size {
    root = sets.smallest_in_set(position(column, row, sheet.xs.size - 1))
    if sheet.cell(column, row) is :paper(_) {
      labels[column] is not none and 0 <= root <= 1 << 56 and labels[column] == by_root.get(root)
    } else {
      labels[column] is none
    }
  }
}
