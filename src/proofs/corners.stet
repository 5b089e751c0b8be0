// Why it's enough to measure the point that's farthest out.
part of corners

proof fn nearer_points_clear(card: Card, x: Mm, y: Mm, far_x: Mm, far_y: Mm) {
  require max(x.units, -x.units) <= max(far_x.units, -far_x.units) <= card.side().units
  require max(y.units, -y.units) <= far_y.units <= card.height.units
  require clears(card, far_x, far_y, 0)
  claim clears(card, x, y, 0)

  spec (center_x, center_y) =
    (card.side().units - card.corner_radius.units, card.height.units - card.corner_radius.units)
  spec (across, along) = (max(x.units, -x.units) - center_x, max(y.units, -y.units) - center_y)
  if across > 0 and along > 0 {
    squares_grow(across, max(far_x.units, -far_x.units) - center_x)

    // The prover could do without this, but the reason is the same in both directions.
    squares_grow(along, far_y.units - center_y)
  }
}

proof fn squares_grow(small: Int, large: Int) {
  require 0 <= small <= large
  claim small * small <= large * large
}
