// Why a chain of links to every panel means that all of the paper can be reached.
part of attachment

proof fn chains_reach_all_paper(
  sheet: Sheet,
  panels: Panels,
  first_row: Int,
  step: Int,
  root: Size,
  links: [Link],
  lengths: [Int?],
) {
  require panels.divide(sheet) and panels.at(0, first_row) == root
  require every link in links { panels.joins(sheet, link.source, link.target, step) }
  require lengths.size == panels.places.size and leads_back(lengths, root, links)
  require every length in lengths { length is some(n) and n >= 0 }
  claim reaches_all_paper(sheet, first_row, step)

  prove every part: SpecSet<(Int, Int)> {
    if part.has((0, first_row)) and has_no_way_out(part, sheet, step) {
      every column: Int, row: Int {
        if panels.at(column, row) is some(panel) {
          has_panel(part, panels, panel) and part.has((column, row))
        }
      }
    }
  } by {
    prove every link in links {
      if has_panel(part, panels, link.source) { has_panel(part, panels, link.target) }
    }

    prove every panel in 0..lengths.size { has_panel(part, panels, panel) } by {
      follow_chain(part, panels, root, links, lengths, panel)
    }
  }
}

spec fn has_panel(part: SpecSet<(Int, Int)>, panels: Panels, panel: Size) -> Bool {
  every column: Int, row: Int {
    if panels.at(column, row) == panel { part.has((column, row)) }
  }
}

proof fn follow_chain(
  part: SpecSet<(Int, Int)>,
  panels: Panels,
  root: Size,
  links: [Link],
  lengths: [Int?],
  panel: Size,
) {
  require panel < lengths.size and leads_back(lengths, root, links)
  require every length in lengths { length is some(n) and n >= 0 }
  require has_panel(part, panels, root)
  require every link in links {
    if has_panel(part, panels, link.source) { has_panel(part, panels, link.target) }
  }

  claim has_panel(part, panels, panel)
  decreases lengths[panel] else 0

  if links.first_where(
    link => link.target == panel
      and link.source < lengths.size
      and (lengths[link.source] else 0) < (lengths[panel] else 0)
  ) is some(link) {
    follow_chain(part, panels, root, links, lengths, link.source)
  }
}
