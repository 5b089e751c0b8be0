// Checks that folds hold every panel to both the wall and the floor. A panel that's only held at
// one end wouldn't be pulled up as the card opens.
part proofs/attachment

import ./geometry { floor, wall }
import ./panels { Hinge, Panels, keeps_flat_paper_whole }
import ./problems { Problem }
import ./scenes { Scene }
import ./sheets { Sheet }

data Link { source: Size, target: Size }

// Whether all of the paper can be reached from the top of the wall by crossing folds only downward,
// and from the front of the floor by crossing them only upward.
pub spec fn is_all_attached(sheet: Sheet) -> Bool {
  last_row = sheet.ys.size - 2
  sheet.cell(0, 0) == :paper(wall)
    and sheet.cell(0, last_row) == :paper(floor)
    and reaches_all_paper(sheet, 0, 1)
    and reaches_all_paper(sheet, last_row, -1)
}

// Whether the wall and the floor are still joined directly somewhere.
pub spec fn has_spine(sheet: Sheet) -> Bool {
  any column: Int, row: Int, next: Int {
    next == row + 1
      and sheet.cell(column, row) == :paper(wall)
      and sheet.cell(column, next) == :paper(floor)
  }
}

// It starts at the first cell of a row. Any part of the sheet that has that cell, and from which no
// step leads out, has to be all of the paper.
spec fn reaches_all_paper(sheet: Sheet, first_row: Int, step: Int) -> Bool {
  every part: SpecSet<(Int, Int)> {
    if part.has((0, first_row)) and has_no_way_out(part, sheet, step) {
      every column: Int, row: Int {
        if sheet.cell(column, row) is :paper(_) { part.has((column, row)) }
      }
    }
  }
}

spec fn has_no_way_out(part: SpecSet<(Int, Int)>, sheet: Sheet, step: Int) -> Bool {
  keeps_flat_paper_whole(part, sheet) and every column: Int, row: Int, next: Int {
    if next == row + step and sheet.is_hinged(column, max(row, next)) {
      not part.has((column, row)) or part.has((column, next))
    }
  }
}

pub fn find_problems(sheet: Sheet, panels: Panels, scene: Scene) -> List<Problem> {
  proved require panels.divide(sheet) and sheet.has_wall_and_floor()
  claim if result.is_empty() { is_all_attached(sheet) }
  claim if result.is_empty() { has_spine(sheet) }

  hinges = panels.hinges(sheet)
  downward = hinges.map(hinge => Link { source: hinge.upper, target: hinge.lower })
  upward = hinges.reversed().map(hinge => Link { source: hinge.lower, target: hinge.upper })
  from_wall = chain_lengths(panels.wall(), downward, panels.places.size)
  from_floor = chain_lengths(panels.floor(), upward, panels.places.size)

  var found = List<Problem>()
  if not hinges.has(Hinge { upper: panels.wall(), lower: panels.floor() }) { found.push(:no_spine) }
  for panel, place in panels.places {
    invariant if found.is_empty() {
      every done in 0..panel { from_wall[done] is not none and from_floor[done] is not none }
    }

    lost = match (from_wall[panel], from_floor[panel]) {
      (some(_), some(_)) => continue
      (none, some(_)) => "the wall"
      (some(_), none) => "the floor"
      (none, none) => "both the wall and the floor"
    }

    found.push(:cut_off(place.part(scene.blocks), place.position(), cause(scene), lost))
  }

  prove if found.is_empty() { is_all_attached(sheet) } by {
    chains_reach_all_paper(sheet, panels, 0, 1, panels.wall(), downward, from_wall)
    chains_reach_all_paper(sheet, panels, sheet.ys.size - 2, -1, panels.floor(), upward, from_floor)
  }

  found
}

fn cause(scene: Scene) -> Text {
  if scene.roofs.is_empty() { return "windows" }
  if scene.windows.is_empty() { "roofs" } else { "roofs or windows" }
}

// For each panel, the length of a chain of links that reaches it from the root, if there's any.
fn chain_lengths(root: Size, links: [Link], count: Size) -> List<Int?> {
  require root < count
  require every link in links { link.source < count and link.target < count }
  claim result.size == count and result[root] is not none
  claim leads_back(result, root, links)
  claim every length in result { (length else 0) >= 0 }

  // No panel that can be reached is missed.
  claim every link in links {
    result[link.source] is none or result[link.target] is not none
  }

  var lengths: List<Int?> = List.filled(count, none)
  lengths[root] = 0
  while links.any(link => lengths[link.source] is not none and lengths[link.target] is none) {
    for link in links {
      invariant leads_back(lengths, root, links)

      if lengths[link.source] is some(length) and lengths[link.target] is none {
        lengths[link.target] = length + 1
      }
    }
  }

  lengths
}

// Whether each panel with a length is linked from one that's nearer the root. That rules out a ring
// of panels that only hold each other.
spec fn leads_back(lengths: [Int?], root: Size, links: [Link]) -> Bool {
  every panel in 0..lengths.size {
    if panel != root and lengths[panel] is some(length) {
      any link in links {
        link.target == panel
          and link.source < lengths.size
          and lengths[link.source] is some(nearer)
          and nearer < length
      }
    }
  }
}
