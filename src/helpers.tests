// Helpers for tests that describe a scene in its own words, on a card of 200 by 100 mm.
import ./design { Design }
import ./parser
import ./problems { Refusal }

pub fn design_of(text: Str, card_settings: Str = "") -> Design {
  design.plan(parser.parse("card width 200 height 100 {card_settings}\n{text}"))
}

// This is empty if the scene is accepted.
pub fn refusals(text: Str, card_settings: Str = "") -> List<Text> {
  _ = design_of(text, card_settings) catch Refusal(refusal) { return refusal.messages() }
  []
}
