// Makes the sheet: lays the strips on the grid, raises the roofs, and cuts the windows.
part of sheets

// The sheet is only whole if no curve is crowded, since a crowded one is left uncut.
pub data Cutting { sheet: Sheet, crowded_curves: List<Problem> }

// Cuts the roofs and the windows in the strips, and reports each curve that touches another line.
pub fn cut(take layout: Grid, scene: Scene, strips: [Strip]) -> Cutting {
  proved require layout.suits(scene, strips) and layout.is_small_enough()
  proved require fill_the_sheet(strips, scene.card)
  proved require every roof in scene.roofs {
    have_a_top_for(strips, roof) and roof_fits(roof, scene.card)
  }

  claim if result.crowded_curves.is_empty() { result.sheet.closes_inside(scene.card) }
  claim if result.crowded_curves.is_empty() { result.sheet.is_made_of(scene, strips) }
  claim if result.crowded_curves.is_empty() {
    result.sheet.folds_meet(scene.roofs) and result.sheet.has_wall_and_floor()
  }

  Scene { windows, roofs, .. } = scene
  Grid { xs, ys } = take layout
  var sheet = uncut(xs, ys, strips, roofs)
  proof overlapping_roofs_are_flush(scene, strips)
  for at, roof in roofs {
    invariant every column in 0..sheet.xs.size - 1 {
      every row in 0..sheet.ys.size - 1 {
        sheet.cell(column, row) is :paper(plane)
          and stands_in(plane, sheet.xs[column], sheet.ys[row], strips, roofs[..at])
      }
    }

    sheet.raise(roof)
  }

  spec whole = sheet
  for at, window in windows {
    invariant sheet.changes(whole, :hole, (x, y) => any done in windows[..at] {
      in_straight_part(done, x, y)
    })

    sheet.cut_straight_part(window)
  }

  spec straight = sheet
  var crowded = List<Problem>()
  for at, window in windows {
    invariant if crowded.is_empty() {
      sheet.changes(straight, :curve, (x, y) => any done in windows[..at] { in_curve(done, x, y) })
    }

    if not sheet.cut_curve(window) { crowded.push(:crowded_curve(window.line)) }
  }

  if crowded.is_empty() {
    proof cells_are_uniform(sheet, scene, strips)
    proof strips_only_turn_at_hinges(sheet, scene, strips)
    proof paper_stays_inside(sheet, scene, strips)

    // The prover could do without this, but it shows a reader why the last claim holds.
    proof ends_are_wall_and_floor(sheet, scene, strips)
  }

  Cutting { sheet, crowded_curves: crowded }
}

fn uncut(take xs: List<Mm>, take ys: List<Mm>, strips: [Strip], roofs: [Roof]) -> Sheet {
  proved require xs.size >= 2 and ascends(xs) and ys.size >= 2 and ascends(ys)
  proved require xs.size - 1 <= most_cells / (ys.size - 1)
  proved require every j in 0..strips.size {
    strips[j].left < strips[j].right and every i in 0..j { strips[i].right <= strips[j].left }
  }

  claim result.xs == old xs and result.ys == old ys
  claim every column in 0..result.xs.size - 1 {
    every row in 0..result.ys.size - 1 {
      result.cell(column, row) is :paper(plane)
        and is_folded_into(plane, result.xs[column], result.ys[row], strips)
        and result.is_cap(column, row)
          == any roof in roofs { in_cap(roof, result.xs[column], result.ys[row]) }
    }
  }

  columns = xs[..xs.size - 1].map(x => {
    strip = strips[strips.partition_point(each => each.right <= x)]
    ys[..ys.size - 1].map(y => Cell.paper(strip.profile.plane_at(y)))
  })

  caps = mark_caps(xs, ys, roofs)
  Sheet { xs, ys, columns, caps }
}

fn mark_caps(xs: [Mm], ys: [Mm], roofs: [Roof]) -> List<List<Bool>> {
  proved require ascends(xs) and ascends(ys)
  claim marks_just(result, xs, ys, roofs)

  var caps = List.filled(xs.size - 1, List.filled(ys.size - 1, false))
  for roof in roofs {
    grid.fill(edit caps, grid.cells_in(xs, ys, roof.cap_box()), true)
  }

  caps
}

spec fn marks_just(caps: [List<Bool>], xs: [Mm], ys: [Mm], roofs: [Roof]) -> Bool {
  caps.size == xs.size - 1 and every column in 0..xs.size - 1 {
    caps[column].size == ys.size - 1 and every row in 0..ys.size - 1 {
      caps[column][row] == any roof in roofs { in_cap(roof, xs[column], ys[row]) }
    }
  }
}

// Whether this is the sheet from `before`, with a filling in each cell whose top left corner is in
// some area.
spec fn Sheet.changes(self, before: Sheet, filling: Cell, area: fn(Mm, Mm) -> Bool) -> Bool {
  @xs == before.xs and @ys == before.ys and every column in 0..@xs.size - 1 {
    every row in 0..@ys.size - 1 {
      @cell(column, row)
        == if area(@xs[column], @ys[row]) { filling } else { before.cell(column, row) }
    }
  }
}

// Moves all of a roof's box from the top to the front.
fn Sheet.raise(edit self, roof: Roof) {
  claim @changes(old self, :paper(:upright(roof.depth)), (x, y) => in_box(roof, x, y))

  grid.fill(edit @columns, @cells_in(roof.box()), :paper(:upright(roof.depth)))
}

fn Sheet.cut_straight_part(edit self, window: Window) {
  claim @changes(old self, :hole, (x, y) => in_straight_part(window, x, y))

  cells = @cells_in(window.straight_box())
  for column in cells.left..cells.right {
    for row in cells.top..cells.bottom {
      if @columns[column][row] is :paper(plane) and plane != :upright(window.depth) {
        panic("a window that's in view takes paper only from its own front")
      }
    }
  }

  grid.fill(edit @columns, cells, :hole)
}

// Returns false unless the curve has its own front's paper all around it. Where a curve touches any
// other line, the paper between them tapers to nothing.
fn Sheet.cut_curve(edit self, window: Window) -> Bool {
  claim if result { @changes(old self, :curve, (x, y) => in_curve(window, x, y)) }

  if window.shape == :square { return true }
  cells = @cells_in(window.curve_box())
  rows_below = if window.shape == :round { 1 } else { 0 }
  for column in cells.left - 1..cells.right + 1 {
    for row in cells.top - 1..cells.bottom + rows_below {
      if @cell(column, row) != :paper(:upright(window.depth)) { return false }
    }
  }

  grid.fill(edit @columns, cells, :curve)
  true
}
