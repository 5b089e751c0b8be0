// What the command prints about a card that can be made.
import ./design { Design }
import ./geometry { show }
import ./lines { Kind }
import ./scenes { RoofShape }

pub fn describe(planned: Design) -> List<Text> {
  card = planned.scene.card
  curves = planned.scene.windows.count(window => window.shape != :square)
  caps = planned.scene.roofs.sum(roof => cuts_in_cap(roof.shape))
  cuts =
    planned.lines.count(line => line.kind == :cut and not line.is_outline(card)) + curves + caps
  radius = card.corner_radius
  rounding = if radius > 0 { ", with corners rounded to {show(radius)} mm" } else { "" }
  var report: List<Text> = [
    "{planned.scene.title}: a sheet of {show(card.width)} x {show(card.height * 2)} mm{rounding}",
    "{cuts.with_noun("cut", "cuts")}, {count(planned, :outward)} outward and "
      + count(planned, :inward).with_noun("inward fold", "inward folds"),
  ]

  if not planned.loose_blocks.is_empty() {
    names = quoted(planned.loose_blocks)
    report.push("Only their creases keep these square, so fold them firmly: {names}")
  }

  if not planned.hidden_blocks.is_empty() {
    report.push("Hidden inside other blocks: {quoted(planned.hidden_blocks)}")
  }

  report
}

fn quoted(names: [Text]) -> Text { names.map(name => "\"{name}\"").join(", ") }

table cuts_in_cap(shape: RoofShape) -> Int {
  :gable  => 2
  :dome   => 1
  :square => 0
}

fn count(planned: Design, kind: Kind) -> Int { planned.lines.count(line => line.kind == kind) }
