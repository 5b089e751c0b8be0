// Finds panels that opening the card may not pull upright. Two steps of the same width, for
// example, are a loose chain of four panels, which only the stiffness of its creases keeps square.
import ./geometry { Plane, floor, wall }
import ./panels { Hinge, Panels }
import ./scenes { Block }

// The names of the blocks that such panels belong to.
pub fn loose_blocks(pieces: Panels, blocks: [Block]) -> List<Text> {
  braced = find_braced(pieces.corners.map(corner => corner.plane), pieces.hinges())
  var names = Set<Text>()
  for panel, corner in pieces.corners {
    if not braced.has(panel) { names.add(corner.owner(blocks)) }
  }

  names.keys()
}

// The panels that can't leave their planes while the wall and the floor are held still.
fn find_braced(planes: [Plane], hinges: [Hinge]) -> Set<Size> {
  var braced = Set<Size>()
  for panel, plane in planes {
    if plane == wall or plane == floor { braced.add(panel) }
  }

  loop {
    count = braced.size
    brace_more(edit braced, hinges)
    if braced.size == count { return braced }
  }
}

// A panel is braced if it spans two that are. So are a top and a front that span two between them,
// since they complete a parallelogram.
fn brace_more(edit braced: Set<Size>, hinges: [Hinge]) {
  held_above = Set.of(hinges.filter(hinge => braced.has(hinge.upper)).map(hinge => hinge.lower))
  held_below = Set.of(hinges.filter(hinge => braced.has(hinge.lower)).map(hinge => hinge.upper))
  braced.add_all(held_above.intersection(held_below))
  for Hinge { upper, lower } in hinges {
    if held_above.has(upper) and held_below.has(lower) { braced.extend([upper, lower]) }
  }
}
