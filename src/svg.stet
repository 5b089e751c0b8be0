// SVG path data for what's on the sheet. One unit is one millimeter.
import ./design { Design }
import ./geometry { Mm, show }
import ./lines { Kind }

fn point(x: Mm, y: Mm) -> Text { "{show(x)},{show(y)}" }

// Every cut, or every fold in one direction.
pub fn lines_path(planned: Design, kind: Kind) -> Text {
  planned.lines
    .filter(line => line.kind == kind)
    .map(line => "M{point(line.x1, line.y1)} L{point(line.x2, line.y2)}")
    .join(" ")
}
