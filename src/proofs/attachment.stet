// Why a chain of links to every panel means that all of the paper can be reached.
part of attachment

proof fn chains_reach_all_paper(
  sheet: Sheet,
  pieces: Panels,
  first_row: Int,
  step: Int,
  root: Size,
  links: [Link],
  lengths: [Int?],
) {
  require pieces.divide(sheet) and pieces.at(0, first_row) == root
  require every link in links { pieces.joins(sheet, link.source, link.target, step) }
  require lengths.size == pieces.corners.size and leads_back(lengths, root, links)
  require every length in lengths { length is some(n) and n >= 0 }
  claim reaches_all_paper(sheet, first_row, step)

  prove every part: SpecSet<(Int, Int)> {
    if part.has((0, first_row)) and has_no_way_out(part, sheet, step) {
      every column: Int, row: Int {
        if pieces.at(column, row) is some(panel) {
          has_panel(part, pieces, panel) and part.has((column, row))
        }
      }
    }
  } by {
    prove every link in links {
      if has_panel(part, pieces, link.source) { has_panel(part, pieces, link.target) }
    }

    prove every panel in 0..lengths.size { has_panel(part, pieces, panel) } by {
      follow_chain(part, pieces, root, links, lengths, panel)
    }
  }
}

spec fn has_panel(part: SpecSet<(Int, Int)>, pieces: Panels, panel: Size) -> Bool {
  every column: Int, row: Int {
    if pieces.at(column, row) == panel { part.has((column, row)) }
  }
}

proof fn follow_chain(
  part: SpecSet<(Int, Int)>,
  pieces: Panels,
  root: Size,
  links: [Link],
  lengths: [Int?],
  panel: Size,
) {
  require panel < lengths.size and leads_back(lengths, root, links)
  require every length in lengths { length is some(n) and n >= 0 }
  require has_panel(part, pieces, root)
  require every link in links {
    if has_panel(part, pieces, link.source) { has_panel(part, pieces, link.target) }
  }

  claim has_panel(part, pieces, panel)
  decreases lengths[panel] else 0

  if links.first_where(
    link => link.target == panel
      and link.source < lengths.size
      and (lengths[link.source] else 0) < (lengths[panel] else 0)
  ) is some(link) {
    follow_chain(part, pieces, root, links, lengths, link.source)
  }
}
