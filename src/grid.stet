// The lines of the sheet's grid, which are wherever a strip, a face, a window or a roof begins or
// ends.
import ./geometry { Mm, ascends, in_order }
import ./problems { Problem }
import ./scenes { Card, Rectangle, Roof, Scene, Window }
import ./strips { Strip }

// The grid grows with the square of a scene's detail. This many cells take about a gigabyte.
pub const most_cells = 25_000_000

// The lines that run down the sheet are at `xs`, and those that run across it are at `ys`.
pub data Grid { xs: List<Mm>, ys: List<Mm> }

pub fn Grid.of(scene: Scene, strips: [Strip]) -> Grid {
  claim result.suits(scene, strips)

  Scene { card, windows, roofs, .. } = scene
  Grid { xs: sides(card, strips, windows, roofs), ys: levels(card, strips, windows, roofs) }
}

// Whether the grid is just the card's sheet, with its lines in order and none missing.
pub spec fn Grid.suits(self, scene: Scene, strips: [Strip]) -> Bool {
  ascends(@xs)
    and ends_at(@xs, scene.card.side())
    and has_every_side(@xs, strips, scene.windows, scene.roofs)
    and ascends(@ys)
    and ends_at(@ys, scene.card.height)
    and has_every_level(@ys, strips, scene.windows, scene.roofs)
}

pub fn Grid.intricacy_problems(self) -> List<Problem> {
  proved require @ys.size >= 2
  claim result.is_empty() == @is_small_enough()

  if @xs.size - 1 > most_cells / (@ys.size - 1) { [:too_intricate] } else { [] }
}

pub spec fn Grid.is_small_enough(self) -> Bool {
  @ys.size >= 2 and @xs.size - 1 <= most_cells / (@ys.size - 1)
}

pub spec fn ends_at(edges: [Mm], limit: Mm) -> Bool {
  edges.size >= 2 and edges[0] == -limit and edges[edges.size - 1] == limit
}

pub spec fn has_every_side(xs: [Mm], strips: [Strip], windows: [Window], roofs: [Roof]) -> Bool {
  (every strip in strips { xs.has(strip.left) and xs.has(strip.right) })
    and (every roof in roofs { xs.has(roof.left) and xs.has(roof.right) })
    and every window in windows { xs.has(window.left) and xs.has(window.right) }
}

pub spec fn has_every_level(ys: [Mm], strips: [Strip], windows: [Window], roofs: [Roof]) -> Bool {
  (every strip in strips {
    every face in strip.profile.faces { ys.has(face.start) and ys.has(face.end) }
  })
    and (every roof in roofs {
      ys.has(roof.depth - roof.top)
        and ys.has(roof.depth - roof.top + roof.rise())
        and ys.has(roof.depth - roof.bottom)
    })
    and every window in windows {
      ys.has(window.depth - window.top)
        and ys.has(window.depth - window.top + window.rise())
        and ys.has(window.depth - window.bottom)
    }
}

fn sides(card: Card, strips: [Strip], windows: [Window], roofs: [Roof]) -> List<Mm> {
  claim ascends(result) and ends_at(result, card.side())
  claim has_every_side(result, strips, windows, roofs)

  var found = List<Mm>()
  for at, strip in strips {
    invariant has_every_side(found, strips[..at], [], [])

    found += [strip.left, strip.right]
  }

  for window in windows { found += [window.left, window.right] }

  for at, roof in roofs {
    invariant has_every_side(found, strips, windows, roofs[..at])

    found += [roof.left, roof.right]
  }

  grid_lines(found, card.side())
}

fn levels(card: Card, strips: [Strip], windows: [Window], roofs: [Roof]) -> List<Mm> {
  claim ascends(result) and ends_at(result, card.height)
  claim has_every_level(result, strips, windows, roofs)

  var found = List<Mm>()
  for at, strip in strips {
    invariant has_every_level(found, strips[..at], [], [])

    for next, face in strip.profile.faces {
      invariant has_every_level(found, strips[..at], [], [])
      invariant every done in strip.profile.faces[..next] {
        found.has(done.start) and found.has(done.end)
      }

      found += [face.start, face.end]
    }
  }

  for at, window in windows {
    invariant has_every_level(found, strips, windows[..at], [])

    found += [window.y(window.top), window.y(window.spring()), window.y(window.bottom)]
  }

  for at, roof in roofs {
    invariant has_every_level(found, strips, windows, roofs[..at])

    found += [roof.y(roof.top), roof.y(roof.spring()), roof.y(roof.bottom)]
  }

  grid_lines(found, card.height)
}

fn grid_lines(positions: [Mm], limit: Mm) -> List<Mm> {
  claim ascends(result) and ends_at(result, limit)
  claim every position in positions { result.has(position) }

  edges = in_order(positions)
  if edges.size < 2 or edges[0] != -limit or edges[edges.size - 1] != limit {
    panic("a window or a roof is on a block, and so it's on the sheet")
  }

  edges
}

// The cells in the columns `left..right` and the rows `top..bottom`.
pub data Cells { left: Int, right: Int, top: Int, bottom: Int }

pub spec fn Cells.has(self, column: Int, row: Int) -> Bool {
  @left <= column < @right and @top <= row < @bottom
}

// The cells whose paper makes a rectangle of the open card, if its edges are on the grid's lines.
pub fn cells_in(xs: [Mm], ys: [Mm], box: Rectangle) -> Cells {
  proved require ascends(xs) and ascends(ys)
  claim every column in 0..xs.size, row in 0..ys.size {
    result.has(column, row)
      == (box.left <= xs[column] < box.right and box.bottom < box.depth - ys[row] <= box.top)
  }

  Cells {
    left: cell_at(xs, box.left),
    right: cell_at(xs, box.right),
    top: cell_at(ys, box.depth - box.top),
    bottom: cell_at(ys, box.depth - box.bottom),
  }
}

// The column, or the row, that begins at a line of the grid.
fn cell_at(edges: [Mm], edge: Mm) -> Int { edges.partition_point(each => each < edge) }

// Puts one value in some of the cells of a grid, which is stored a column at a time.
pub fn fill<T: Equal + Plain>(edit columns: List<List<T>>, cells: Cells, filling: T) {
  claim is_filled(old columns, columns, cells, filling)

  for column in cells.left..cells.right {
    // The columns so far are filled. Without this, the search doesn't always find the proof.
    invariant is_filled(old columns, columns, Cells { ..cells, right: column }, filling)

    columns[column][cells.top..cells.bottom].fill(filling)
  }
}

pub spec fn is_filled<T: Equal + Plain>(
  before: [List<T>],
  after: [List<T>],
  cells: Cells,
  filling: T,
) -> Bool {
  after.size == before.size and every column in 0..after.size {
    after[column].size == before[column].size and every row in 0..after[column].size {
      after[column][row] == if cells.has(column, row) { filling } else { before[column][row] }
    }
  }
}

pub data Run<T> { value: T, start: Mm, end: Mm }

// Whether each run is whole cells that all have its value, and each of the first `count` cells that
// has a value is in a run.
pub spec fn are_runs<T: Equal + Plain>(
  found: [Run<T>],
  edges: [Mm],
  count: Int,
  value_at: fn(Int) -> T?,
) -> Bool {
  (every run in found {
    run.start < run.end and edges.has(run.start) and edges.has(run.end)
  })
    and every i in 0..edges.size - 1 {
      (every run in found {
        if run.start <= edges[i] < run.end { value_at(i) == run.value }
      })
        and (i >= count
          or value_at(i) is none
          or any run in found { run.start <= edges[i] < run.end })
    }
}

// Joins neighboring cells of a row or a column that have the same value, and leaves out those that
// have none. Cell i lies between edges i and i + 1.
pub fn runs<T: Equal + Plain>(edges: [Mm], value_at: fn(Int) -> T?) -> List<Run<T>> {
  proved require ascends(edges)
  claim are_runs(result, edges, edges.size - 1, value_at)

  var joined = List<Run<T>>()
  for i in 0..edges.size - 1 {
    // The runs so far account for the cells before this one.
    invariant are_runs(joined, edges, i, value_at)

    value = value_at(i) else continue
    if edit joined.last() is some(last) and last.end == edges[i] and last.value == value {
      last.end = edges[i + 1]
    } else {
      joined.push(Run { value, start: edges[i], end: edges[i + 1] })
    }
  }

  joined
}
