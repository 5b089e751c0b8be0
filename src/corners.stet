// The sheet's rounded corners. The grid and its lines only see the rectangle around them.
import ./lines { Line }
import ./scenes { Card }

// Stops a line along the sheet's edge where the curves begin. It's none if no length is left.
pub fn trim(line: Line, card: Card) -> Line? {
  if not line.is_outline(card) { return line }
  if line.x1 == line.x2 {
    end = card.height - card.corners
    (y1, y2) = (max(line.y1, -end), min(line.y2, end))
    if y1 < y2 { Line { ..line, y1, y2 } } else { none }
  } else {
    end = card.side() - card.corners
    (x1, x2) = (max(line.x1, -end), min(line.x2, end))
    if x1 < x2 { Line { ..line, x1, x2 } } else { none }
  }
}
