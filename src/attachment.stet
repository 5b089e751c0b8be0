// Checks that folds hold every panel to both the wall and the floor. A panel that's only held at
// one end wouldn't be pulled up as the card opens.
import ./panels { Hinge, Panels }
import ./problems { Problem }
import ./scenes { Block }

data Link { source: Size, target: Size }

pub fn find_problems(pieces: Panels, blocks: [Block]) -> List<Problem> {
  hinges = pieces.hinges()
  downward = hinges.map(hinge => Link { source: hinge.upper, target: hinge.lower })
  upward = hinges.reversed().map(hinge => Link { source: hinge.lower, target: hinge.upper })
  from_wall = chain_lengths(pieces.wall(), downward, pieces.corners.size)
  from_floor = chain_lengths(pieces.floor(), upward, pieces.corners.size)

  var found = List<Problem>()
  if not hinges.has(Hinge { upper: pieces.wall(), lower: pieces.floor() }) { found.push(:no_spine) }
  for panel, corner in pieces.corners {
    lost = match (from_wall[panel], from_floor[panel]) {
      (some(_), some(_)) => continue
      (none, some(_)) => "the wall"
      (some(_), none) => "the floor"
      (none, none) => "both the wall and the floor"
    }

    found.push(:cut_off(corner.part(blocks), corner.position(), lost))
  }

  found
}

// For each panel, the length of a chain of links that reaches it from the root, if there's any.
fn chain_lengths(root: Size, links: [Link], count: Size) -> List<Int?> {
  require root < count
  require every link in links { link.source < count and link.target < count }
  claim result.size == count and result[root] is not none
  claim leads_back(result, root, links)

  // No panel that can be reached is missed.
  claim every link in links {
    result[link.source] is none or result[link.target] is not none
  }

  var lengths: List<Int?> = List.filled(count, none)
  lengths[root] = 0
  while links.any(link => lengths[link.source] is not none and lengths[link.target] is none) {
    for link in links {
      invariant leads_back(lengths, root, links)

      if lengths[link.source] is some(length) and lengths[link.target] is none {
        lengths[link.target] = length + 1
      }
    }
  }

  lengths
}

// Whether each panel with a length is linked from one that's nearer the root. That rules out a ring
// of panels that only hold each other.
spec fn leads_back(lengths: [Int?], root: Size, links: [Link]) -> Bool {
  every panel in 0..lengths.size {
    if panel != root and lengths[panel] is some(length) {
      any link in links {
        link.target == panel
          and link.source < lengths.size
          and lengths[link.source] is some(nearer)
          and nearer < length
      }
    }
  }
}
