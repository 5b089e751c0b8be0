// The sheet's rounded corners. The grid and its lines only see the rectangle around them.
import ./geometry { Mm, inside_circle }
import ./lines { Line }
import ./problems { Problem }
import ./scenes { Card, Roof, Scene }

// How far a point of the sheet is inside a corner's curve, which is negative if it's been cut off.
// It's none unless the point is in the box around a curve. The closed card is like either half.
pub fn room_at(card: Card, x: Mm, y: Mm) -> Mm? {
  radius = card.corners
  (across, along) = (x.abs() - (card.side() - radius), y.abs() - (card.height - radius))
  if 0 < across <= radius and 0 < along <= radius {
    inside_circle(across, along, radius)
  } else {
    none
  }
}

// Finds what's inside the closed card's rectangle, but would show past one of its curves.
pub fn fit_problems(scene: Scene) -> List<Problem> {
  var found = Set<Problem>()
  for block in scene.blocks {
    if room_at(scene.card, block.outer_side(), block.top + block.depth) is some(room) and room < 0 {
      found.add(:past_corner(block.name, -room))
    }
  }

  for roof in scene.roofs {
    if room_around(roof, scene.card) is some(room) and room < 0 {
      found.add(:roof_past_corner(scene.blocks[roof.block].name, -room))
    }
  }

  found.keys()
}

// A gable's feet are on its block, so only its peak can stick out by itself.
fn room_around(roof: Roof, card: Card) -> Mm? {
  (middle, peak) = (roof.left + roof.half_width(), roof.top + roof.depth)
  match roof.shape {
    :square => room_at(card, max(-roof.left, roof.right), peak)
    :gable => room_at(card, middle, peak)
    :dome => (try room_at(card, middle, roof.spring() + roof.depth)) - roof.half_width()
  }
}

// Stops a line along the sheet's edge where the curves begin. It's none if no length is left.
pub fn trim(line: Line, card: Card) -> Line? {
  if not line.is_outline(card) { return line }
  if line.x1 == line.x2 {
    end = card.height - card.corners
    (y1, y2) = (max(line.y1, -end), min(line.y2, end))
    if y1 < y2 { Line { ..line, y1, y2 } } else { none }
  } else {
    end = card.side() - card.corners
    (x1, x2) = (max(line.x1, -end), min(line.x2, end))
    if x1 < x2 { Line { ..line, x1, x2 } } else { none }
  }
}
