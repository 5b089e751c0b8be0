// The flat sheet, as a grid with a line wherever anything begins or ends. Each cell goes to just
// one place in the open card. Cells don't know their blocks, so blocks that are flush merge.
//
// This file says what a sheet is, and what's true of a good one. sheets_cutting.stet makes one.
part sheets_cutting, proofs/sheets

import ./fit { roof_fits }
import ./geometry { Mm, Plane, ascends, floor, meet_at, wall }
import ./grid { Cells, Grid, ends_at, has_every_level, has_every_side, most_cells }
import ./problems { Problem }
import ./profiles { Face, stays_inside }
import ./scenes { Card, Rectangle, Roof, Scene, Window }
import ./strips { Strip, fill_the_sheet, have_a_top_for }

// `curve` is the box around the curved part of a window. The checks count all of it as a hole, and
// the window draws its own cut there.
pub type Cell = paper(Plane) | hole | curve

// `caps` marks the cells in the box around each roof's slopes or half circle. The checks count all
// of that as the front's paper, and the roof draws its own cut there. It can't be a kind of Cell,
// as a curve is: paper is flush just where its cells are equal, and a cap is flush with its front.
pub type Sheet {
  pub readonly xs: List<Mm>,
  pub readonly ys: List<Mm>,
  columns: List<List<Cell>>,
  caps: List<List<Bool>>,
}
  claim @xs.size >= 2 and ascends(@xs) and @ys.size >= 2 and ascends(@ys)
  claim @columns.size == @xs.size - 1 and every cells in @columns { cells.size == @ys.size - 1 }

pub fn Sheet.cells_in(self, box: Rectangle) -> Cells { grid.cells_in(@xs, @ys, box) }

// All around the sheet is a hole, so its outline is a cut like any other. The claims read the sheet
// through this too, so it has one of its own.
pub fn Sheet.cell(self, column: Int, row: Int) -> Cell {
  claim if column < 0 or row < 0 or column >= @xs.size - 1 or row >= @ys.size - 1 {
    result == :hole
  }

  if 0 <= column < @xs.size - 1 and 0 <= row < @ys.size - 1 { @columns[column][row] } else { :hole }
}

pub fn Sheet.is_cap(self, column: Int, row: Int) -> Bool {
  @caps.get(column) is some(marks) and marks.get(row) == true
}

// Whether a cell's top edge is a fold. Paper that's cut from the paper above it isn't held by it.
pub fn Sheet.has_fold_above(self, column: Int, row: Int) -> Bool {
  claim result == @is_hinged(column, row)

  (@cell(column, row - 1), @cell(column, row)) is (:paper(above), :paper(below))
    and above.folds_into(below, @ys[row])
}

pub spec fn Sheet.is_hinged(self, column: Int, row: Int) -> Bool {
  0 < row < @ys.size
    and (@cell(column, row - 1), @cell(column, row)) is (:paper(above), :paper(below))
    and meet_at(above, below, @ys[row])
}

// Whether the grid is just the card's sheet, and every point of it is what the strips, the
// roofs and the windows make it.
pub spec fn Sheet.is_made_of(self, scene: Scene, strips: [Strip]) -> Bool {
  @spans(scene.card) and every column in 0..@xs.size - 1 {
    every row in 0..@ys.size - 1 {
      every x: Mm {
        every y: Mm {
          if @xs[column] <= x < @xs[column + 1] and @ys[row] <= y < @ys[row + 1] {
            belongs_at(@cell(column, row), x, y, scene, strips)
              and @is_cap(column, row) == any roof in scene.roofs { in_cap(roof, x, y) }
          }
        }
      }
    }
  }
}

spec fn Sheet.spans(self, card: Card) -> Bool {
  ends_at(@xs, card.side()) and ends_at(@ys, card.height)
}

spec fn belongs_at(cell: Cell, x: Mm, y: Mm, scene: Scene, strips: [Strip]) -> Bool {
  windows = scene.windows
  match cell {
    :paper(plane) => stands_in(plane, x, y, strips, scene.roofs) and every window in windows {
      not in_straight_part(window, x, y) and not in_curve(window, x, y)
    }
    :hole => any window in windows { in_straight_part(window, x, y) }
    :curve => any window in windows { in_curve(window, x, y) }
  }
}

// Paper is where its strip puts it, unless a roof carries it into a front.
spec fn stands_in(plane: Plane, x: Mm, y: Mm, strips: [Strip], roofs: [Roof]) -> Bool {
  (every roof in roofs {
    if in_box(roof, x, y) { plane == :upright(roof.depth) }
  }) and (is_folded_into(plane, x, y, strips) or any roof in roofs { in_box(roof, x, y) })
}

spec fn in_box(roof: Roof, x: Mm, y: Mm) -> Bool {
  roof.left <= x < roof.right and roof.bottom < roof.depth - y <= roof.top
}

spec fn in_cap(roof: Roof, x: Mm, y: Mm) -> Bool {
  roof.left <= x < roof.right and roof.top - roof.rise() < roof.depth - y <= roof.top
}

spec fn is_folded_into(plane: Plane, x: Mm, y: Mm, strips: [Strip]) -> Bool {
  every strip in strips {
    every face in strip.profile.faces {
      if strip.left <= x < strip.right and face.start <= y < face.end { face.plane == plane }
    }
  }
}

spec fn in_straight_part(window: Window, x: Mm, y: Mm) -> Bool {
  window.left <= x < window.right and window.bottom < window.depth - y <= window.top - window.rise()
}

spec fn in_curve(window: Window, x: Mm, y: Mm) -> Bool {
  window.left <= x < window.right and window.top - window.rise() < window.depth - y <= window.top
}

// Whether both sides of each fold arrive at the same spot. If not, opening the card would tear it.
// The back of a roof is the only place where paper doesn't follow on from the paper above it.
pub spec fn Sheet.folds_meet(self, roofs: [Roof]) -> Bool {
  every column in 0..@xs.size - 1 {
    every row in 1..@ys.size - 1 {
      can_follow(@cell(column, row - 1), @cell(column, row), @ys[row])
        or any roof in roofs { is_back_of(roof, @xs[column], @ys[row]) }
    }
  }
}

spec fn is_back_of(roof: Roof, x: Mm, y: Mm) -> Bool {
  roof.left <= x < roof.right and roof.depth - y == roof.top
}

spec fn can_follow(upper: Cell, lower: Cell, y: Mm) -> Bool {
  if (upper, lower) is (:paper(above), :paper(below)) {
    above == below or meet_at(above, below, y)
  } else {
    true
  }
}

// Whether all of the paper is inside the card once it's closed.
pub spec fn Sheet.closes_inside(self, card: Card) -> Bool {
  every column in 0..@xs.size - 1 {
    every row in 0..@ys.size - 1 {
      if @cell(column, row) is :paper(plane) {
        stays_inside(Face { plane, start: @ys[row], end: @ys[row + 1] }, card.height)
      }
    }
  }
}

// Whether any paper at the top left corner is the wall, and at the bottom left is the floor.
pub spec fn Sheet.has_wall_and_floor(self) -> Bool {
  (@cell(0, 0) is not :paper(_) or @cell(0, 0) == :paper(wall))
    and (@cell(0, @ys.size - 2) is not :paper(_) or @cell(0, @ys.size - 2) == :paper(floor))
}
