// Finds panels that opening the card may not pull upright. Two steps of the same width, for
// example, are a loose chain of four panels, which only the stiffness of its creases keeps square.
import ./geometry { Plane, floor, wall }
import ./panels { Hinge, Panels }
import ./scenes { Block }
import ./sheets { Sheet }

// The names of the blocks that such panels belong to.
pub fn loose_blocks(sheet: Sheet, panels: Panels, blocks: [Block]) -> List<Text> {
  braced = find_braced(panels.places.map(place => place.plane), panels.hinges(sheet))
  var names = Set<Text>()
  for panel, place in panels.places {
    if not braced.has(panel) { names.add(place.owner(blocks)) }
  }

  names.keys()
}

// The panels that can't leave their planes while the wall and the floor are held still.
fn find_braced(planes: [Plane], hinges: [Hinge]) -> Set<Size> {
  var braced = Set<Size>()
  for panel, plane in planes {
    if plane == wall or plane == floor { braced.add(panel) }
  }

  // An anchored panel can't slide along its own plane, so it pins each neighbor at their fold. A
  // panel that's pinned at one line can still swing around it, and a second line braces it. A line
  // is known by the plane that meets the panel there.
  var anchored = copy braced, first_pin = Map<Size, Plane>()
  loop {
    known = braced.size + anchored.size + first_pin.size
    for Hinge { upper, lower } in hinges {
      for (panel, neighbor) in [(upper, lower), (lower, upper)] {
        line = planes[neighbor]
        if anchored.has(neighbor) and first_pin.get_or_insert(panel, line) != line {
          braced.add(panel)
        }

        if braced.has(panel) or first_pin.get(panel) == line { anchored.add(neighbor) }
      }
    }

    if braced.size + anchored.size + first_pin.size == known { return braced }
  }
}
