// Helpers for tests that describe a scene in its own words.
import ./design { Design }
import ./parser
import ./problems { Refusal }

// The blocks that most tests build on.
pub const hut = "block hut width 40 height 30 depth 20\n"
pub const hall = "block hall width 60 height 40 depth 30\n"

pub const town_hall: [u8] = embed "../examples/town-hall.card"
pub const castle: [u8] = embed "../examples/castle.card"

// Takes a whole scene, with its own `card` line.
pub fn design_of_scene(text: Str) -> Design { design.plan(parser.parse(text)) }

// Takes the rest of a scene, and puts it on a card of 200 by 100 mm.
pub fn design_of(text: Str, card_settings: Str = "") -> Design {
  design_of_scene("card width 200 height 100 {card_settings}\n{text}")
}

// This is empty if the scene is accepted.
pub fn refusals(text: Str, card_settings: Str = "") -> List<Text> {
  _ = design_of(text, card_settings) catch Refusal(refusal) { return refusal.messages() }
  []
}
