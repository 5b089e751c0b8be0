// SVG path data for what's on the sheet. One unit is one millimeter.
import ./corners
import ./design { Design }
import ./geometry { Mm, show }
import ./lines { Kind }
import ./scenes { Card, Roof, Window }

fn point(x: Mm, y: Mm) -> Text { "{show(x)},{show(y)}" }

pub fn polygon(points: [(Mm, Mm)]) -> Text { "M{points.map(((x, y)) => point(x, y)).join(" ")}Z" }

pub fn rectangle(left: Mm, top: Mm, right: Mm, bottom: Mm) -> Text {
  polygon([(left, top), (right, top), (right, bottom), (left, bottom)])
}

// The whole outline of the sheet.
pub fn sheet_path(card: Card) -> Text {
  if card.corner_radius == 0 {
    return rectangle(-card.side(), -card.height, card.side(), card.height)
  }

  "M{quarter_circles(card).map(((start, curve)) => "{start} {curve}").join(" L")}Z"
}

// The whole outline of every window. All go clockwise, so those that overlap are filled as one.
pub fn windows_path(windows: [Window]) -> Text { windows.map(window_outline).join(" ") }

fn window_outline(window: Window) -> Text {
  sill = window.y(window.bottom)
  curve =
    curve_path(window) else return rectangle(window.left, window.y(window.top), window.right, sill)
  if window.shape == :round { return "{curve}Z" }
  "{curve} L{point(window.right, sill)} {point(window.left, sill)}Z"
}

// The whole outline of every roof. These go clockwise too.
pub fn roofs_path(roofs: [Roof]) -> Text { roofs.map(roof_outline).join(" ") }

fn roof_outline(roof: Roof) -> Text {
  foot = roof.y(roof.bottom)
  cap = cap_path(roof) else return rectangle(roof.left, roof.y(roof.top), roof.right, foot)
  "{cap} L{point(roof.right, foot)} {point(roof.left, foot)}Z"
}

// Every cut, or every fold in one direction.
pub fn lines_path(planned: Design, kind: Kind) -> Text {
  card = planned.scene.card
  straight = planned.lines
    .filter_map(line => if line.kind == kind { corners.trim(line, card) } else { none })
    .map(line => "M{point(line.x1, line.y1)} L{point(line.x2, line.y2)}")
  if kind != :cut { return straight.join(" ") }
  curved = planned.scene.windows.filter_map(curve_path) + planned.scene.roofs.filter_map(cap_path)
  rounded = quarter_circles(card).map(((start, curve)) => "M{start} {curve}")
  (curved + straight + rounded).join(" ")
}

// Where each rounded corner starts, and its curve from there. They go clockwise from the top left.
fn quarter_circles(card: Card) -> List<(Text, Text)> {
  (side, half, radius) = (card.side(), card.height, card.corner_radius)
  if radius == 0 { return [] }
  (x, y) = (side - radius, half - radius)
  [
    (point(-side, -y), arc(radius, radius, -x, -half)),
    (point(x, -half), arc(radius, radius, side, -y)),
    (point(side, y), arc(radius, radius, x, half)),
    (point(-x, half), arc(radius, radius, -side, y)),
  ]
}

// A roof's slopes or its half circle, clockwise from its left side.
fn cap_path(roof: Roof) -> Text? {
  Roof { left, right, .. } = roof
  half = roof.half_width()
  spring = roof.y(roof.spring())
  match roof.shape {
    :gable =>
      "M{point(left, spring)} L{point(left + half, roof.y(roof.top))} L{point(right, spring)}"
    :dome => "M{point(left, spring)} {arc(half, half, right, spring)}"
    :square => none
  }
}

// The curved part of a window, clockwise from its left side.
fn curve_path(window: Window) -> Text? {
  Window { left, right, .. } = window
  width = right - left
  radius = width.div(2, :down)
  top = window.y(window.top)
  spring = window.y(window.spring())
  match window.shape {
    :square => none
    :arched => "M{point(left, spring)} {arc(radius, radius, right, spring)}"
    :pointed => {
      rise = arc(width, width, left + radius, top)
      "M{point(left, spring)} {rise} {arc(width, width, right, spring)}"
    }
    :round => {
      half = (spring - top).div(2, :down)
      y = top + half
      "M{point(left, y)} {arc(radius, half, right, y)} {arc(radius, half, left, y)}"
    }
  }
}

fn arc(x_radius: Mm, y_radius: Mm, x: Mm, y: Mm) -> Text {
  "A{point(x_radius, y_radius)} 0 0 1 {point(x, y)}"
}
