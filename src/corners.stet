// The sheet's rounded corners. The grid and its lines only see the rectangle around them.
part proofs/corners

import ./fit { fits, roof_fits }
import ./geometry { Mm, inside_circle, is_in_circle }
import ./lines { Line }
import ./problems { Problem }
import ./scenes { Block, Card, Roof, Scene }

// Whether a point of the sheet is this far inside a corner's curve, if it's in the box around one.
pub spec fn clears(card: Card, x: Mm, y: Mm, margin: Mm) -> Bool {
  (side, half, radius) = (card.side().units, card.height.units, card.corner_radius.units)
  (across, along) = (max(x.units, -x.units) - side + radius, max(y.units, -y.units) - half + radius)
  if 0 < across <= radius and 0 < along <= radius {
    is_in_circle(across, along, radius - margin.units)
  } else {
    true
  }
}

// Whether the curves leave every point that's between two sides, and within reach of the spine.
spec fn covers(card: Card, left: Mm, right: Mm, reach: Mm) -> Bool {
  every x: Mm, y: Mm {
    if left <= x <= right and -reach <= y <= reach { clears(card, x, y, 0) }
  }
}

// Whether the curves leave all of a block's paper, both on the flat sheet and in the closed card.
pub spec fn spare_block(block: Block, card: Card) -> Bool {
  covers(card, block.left, block.right, block.top + block.depth)
}

// Whether they leave a square roof's corners, a gable's peak or a dome's circle in the closed card.
pub spec fn spare_roof(roof: Roof, card: Card) -> Bool {
  half = Mm.units((roof.right.units - roof.left.units) / 2)
  peak = roof.top + roof.depth
  match roof.shape {
    :square => covers(card, roof.left, roof.right, peak)
    :gable => clears(card, roof.left + half, peak, 0)
    :dome => clears(card, roof.left + half, peak - half, half)
  }
}

spec fn is_in_rectangle(roof: Roof, card: Card) -> Bool {
  roof_fits(roof, card) and -card.side() <= roof.left and roof.right <= card.side()
}

pub spec fn says_it_shows(problem: Problem, block: Block) -> Bool {
  problem is :past_corner(name, _) and name == block.name
}

pub spec fn says_roof_shows(problem: Problem, roof: Roof, scene: Scene) -> Bool {
  problem is :roof_past_corner(name, _)
    and scene.blocks.get(roof.block) is some(block)
    and name == block.name
}

// How far a point of the sheet is inside a corner's curve, which is negative if it's been cut off.
// It's none unless the point is in the box around a curve. The closed card is like either half.
pub fn room_at(card: Card, x: Mm, y: Mm) -> Mm? {
  claim every margin: Mm {
    clears(card, x, y, margin) == ((result else margin) >= margin)
  }

  radius = card.corner_radius
  (across, along) = (x.abs() - (card.side() - radius), y.abs() - (card.height - radius))
  if 0 < across <= radius and 0 < along <= radius {
    inside_circle(across, along, radius)
  } else {
    none
  }
}

// Finds what's inside the closed card's rectangle, but would show past one of its curves.
pub fn fit_problems(scene: Scene) -> List<Problem> {
  claim every block in scene.blocks {
    if fits(block, scene.card) and not spare_block(block, scene.card) {
      any problem in result { says_it_shows(problem, block) }
    }
  }

  claim every roof in scene.roofs {
    if is_in_rectangle(roof, scene.card) and not spare_roof(roof, scene.card) {
      any problem in result { says_roof_shows(problem, roof, scene) }
    }
  }

  // Nothing else is refused, so square corners refuse nothing.
  claim if (every block in scene.blocks { spare_block(block, scene.card) })
      and every roof in scene.roofs { spare_roof(roof, scene.card) } {
    result.is_empty()
  }

  var found = Set<Problem>()
  for at, block in scene.blocks {
    invariant every done in scene.blocks[..at] {
      if fits(done, scene.card) and not spare_block(done, scene.card) {
        any problem in found { says_it_shows(problem, done) }
      }
    }

    if room_between(scene.card, block.left, block.right, block.top + block.depth) is some(room)
        and room < 0 {
      found.add(:past_corner(block.name, -room))
    }
  }

  for at, roof in scene.roofs {
    invariant every block in scene.blocks {
      if fits(block, scene.card) and not spare_block(block, scene.card) {
        any problem in found { says_it_shows(problem, block) }
      }
    }

    invariant every done in scene.roofs[..at] {
      if is_in_rectangle(done, scene.card) and not spare_roof(done, scene.card) {
        any problem in found { says_roof_shows(problem, done, scene) }
      }
    }

    if room_around(roof, scene.card) is some(room) and room < 0 {
      found.add(:roof_past_corner(scene.blocks[roof.block].name, -room))
    }
  }

  found.keys()
}

// The least room that anything has between two sides, and within reach of the spine.
fn room_between(card: Card, left: Mm, right: Mm, reach: Mm) -> Mm? {
  proved require left <= right and reach >= 0
  claim if covers(card, left, right, reach) { (result else 0) >= 0 }
  claim if -card.side() <= left
      and right <= card.side()
      and reach <= card.height
      and (result else 0) >= 0 {
    covers(card, left, right, reach)
  }

  outer = if -left > right { left } else { right }
  prove every x: Mm, y: Mm {
    if -card.side() <= left <= x <= right <= card.side()
        and -reach <= y <= reach <= card.height
        and clears(card, outer, reach, 0) {
      clears(card, x, y, 0)
    }
  } by {
    nearer_points_clear(card, x, y, outer, reach)
  }

  room_at(card, outer, reach)
}

// A gable's feet are on its block, so only its peak can stick out by itself.
fn room_around(roof: Roof, card: Card) -> Mm? {
  claim if spare_roof(roof, card) { (result else 0) >= 0 }
  claim if is_in_rectangle(roof, card) and (result else 0) >= 0 { spare_roof(roof, card) }

  (middle, peak) = (roof.left + roof.half_width(), roof.top + roof.depth)
  match roof.shape {
    :square => room_between(card, roof.left, roof.right, peak)
    :gable => room_at(card, middle, peak)
    :dome => (try room_at(card, middle, roof.spring() + roof.depth)) - roof.half_width()
  }
}

// Stops a line along the sheet's edge where the curves begin. It's none if no length is left.
pub fn trim(line: Line, card: Card) -> Line? {
  if not line.is_outline(card) { return line }
  if line.x1 == line.x2 {
    end = card.height - card.corner_radius
    (y1, y2) = (max(line.y1, -end), min(line.y2, end))
    if y1 < y2 { Line { ..line, y1, y2 } } else { none }
  } else {
    end = card.side() - card.corner_radius
    (x1, x2) = (max(line.x1, -end), min(line.x2, end))
    if x1 < x2 { Line { ..line, x1, x2 } } else { none }
  }
}
