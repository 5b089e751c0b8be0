// The flat sheet, as a grid with a line wherever anything begins or ends. Each cell goes to just
// one place in the open card. Cells don't know their blocks, so blocks that are flush merge.
import ./geometry { Mm, Plane, in_order }
import ./scenes { Window }
import ./strips { Strip }

// `curve` is the box around the curved part of a window. The checks count all of it as a hole, and
// the window draws its own cut there.
pub type Cell = paper(Plane) | hole | curve

pub type Sheet { pub readonly xs: List<Mm>, pub readonly ys: List<Mm>, columns: List<List<Cell>> }

// This leaves the curves of windows for `cut_curve`.
pub fn Sheet.new(strips: [Strip], windows: [Window]) -> Sheet {
  var sides = List<Mm>(), levels = List<Mm>()
  for strip in strips {
    sides += [strip.left, strip.right]
    for face in strip.profile.faces { levels += [face.start, face.end] }
  }

  for window in windows {
    sides += [window.left, window.right]
    levels += [window.y(window.top), window.y(window.spring()), window.y(window.bottom)]
  }

  xs = in_order(sides)
  ys = in_order(levels)
  columns = xs[..xs.size - 1].map(x => {
    strip = strips[strips.partition_point(each => each.right <= x)]
    ys[..ys.size - 1].map(y => Cell.paper(strip.profile.plane_at(y)))
  })

  var sheet = Sheet { xs, ys, columns }
  for window in windows { sheet.cut_straight_part(window) }
  sheet
}

fn Sheet.cut_straight_part(edit self, window: Window) {
  for column in @column_at(window.left)..@column_at(window.right) {
    for row in @row_at(window.y(window.spring()))..@row_at(window.y(window.bottom)) {
      edit cell = @columns[column][row]
      if cell is :paper(plane) and plane != :upright(window.depth) {
        panic("a window that's in view takes paper only from its own front")
      }

      cell = :hole
    }
  }
}

// Returns false unless the curve has its own front's paper all around it. Where a curve touches any
// other line, the paper between them tapers to nothing.
pub fn Sheet.cut_curve(edit self, window: Window) -> Bool {
  if window.shape == :square { return true }
  (left, right) = (@column_at(window.left), @column_at(window.right))
  (top, bottom) = (@row_at(window.y(window.top)), @row_at(window.y(window.spring())))
  rows_below = if window.shape == :round { 1 } else { 0 }
  for column in left - 1..right + 1 {
    for row in top - 1..bottom + rows_below {
      if @cell(column, row) != :paper(:upright(window.depth)) { return false }
    }
  }

  for column in left..right {
    for row in top..bottom { @columns[column][row] = :curve }
  }

  true
}

// The column, or the row, that begins at a line of the grid.
fn Sheet.column_at(self, x: Mm) -> Int { @xs.partition_point(each => each < x) }
fn Sheet.row_at(self, y: Mm) -> Int { @ys.partition_point(each => each < y) }

// All around the sheet is a hole, so its outline is a cut like any other.
pub fn Sheet.cell(self, column: Int, row: Int) -> Cell {
  if 0 <= column < @xs.size - 1 and 0 <= row < @ys.size - 1 { @columns[column][row] } else { :hole }
}

pub data Run<T> { value: T, start: Mm, end: Mm }

// Joins neighboring cells of a row or a column that have the same value, and leaves out those that
// have none. Cell i lies between edges i and i + 1.
pub fn runs<T: Equal + Plain>(edges: [Mm], value_at: fn(Int) -> T?) -> List<Run<T>> {
  var joined = List<Run<T>>()
  for i in 0..edges.size - 1 {
    value = value_at(i) else continue
    if edit joined.last() is some(last) and last.end == edges[i] and last.value == value {
      last.end = edges[i + 1]
    } else {
      joined.push(Run { value, start: edges[i], end: edges[i + 1] })
    }
  }

  joined
}
