// Grows a random scene a line at a time, both as text and as a model made of cubes.
import random { Rng }
import ./cubes { Cuboid, Model, card_width, half }
import ./geometry { Mm }

// How large a cube is, from the least that a scene can say to nearly the most.
pub table Grain | size: Mm {
  whole         | 1
  least         | 0.01
  tiny          | 0.02
  odd           | 0.37
  inch_tenth    | 2.54
  huge          | 470
}

// In cubes.
pub type Thinnest = Int where 1 <= it <= 4

pub data Sketch { grain: Mm, text: Text, model: Model }

pub fn Sketch.new(grain: Grain, thinnest: Thinnest) -> Sketch {
  size = grain.size
  text = "card width {typed(size * card_width)} height {typed(size * half)} "
    + "thinnest {typed(size * thinnest)}\n"
  Sketch { grain: size, text, model: Model { thinnest } }
}

// The same scene with one more block or window, which may spoil it.
pub fn Sketch.with_more(self, edit rng: Rng) -> Sketch {
  loop {
    var larger = self
    if larger.add_something(edit rng) { return larger }
  }
}

// Returns false if a scene can't say it, since its x would need a third decimal place.
fn Sketch.add_something(edit self, edit rng: Rng) -> Bool {
  kind = if @model.blocks.is_empty() { 0 } else { rng.below(5) }
  number = if kind == 0 { 0 } else { rng.below(@model.blocks.size) }
  ground = Cuboid { left: 0, right: card_width, bottom: 0, top: 0, depth: 11 }
  base = if kind == 0 { ground } else { @model.blocks[number] }
  on = if kind == 0 { "" } else { "on b{number}" }
  left = base.left + rng.below(base.right - base.left)
  right = min(left + 1 + rng.below(16), base.right + (if kind < 2 { rng.below(2) } else { 0 }))
  x = (@grain * (left + right - base.left - base.right)).div(2, :down)
  if x.units % 10 != 0 { return false }

  place = "{on} x {typed(x)} width {@length(right - left)}"
  if kind < 2 {
    height = 1 + rng.below(13)
    depth = 1 + rng.below(base.depth + 1)
    @text += "block b{@model.blocks.size} {place} height {@length(height)} depth {@length(depth)}\n"
    @model.blocks.push(Cuboid { left, right, bottom: base.top, top: base.top + height, depth })
    return true
  }

  bottom = base.bottom + rng.below(base.top - base.bottom)
  top = bottom + 1 + rng.below(base.top - bottom)
  @model.windows.push(Cuboid { left, right, bottom, top, depth: base.depth })
  @text += "window {place} up {@length(bottom - base.bottom)} height {@length(top - bottom)}\n"
  true
}

fn Sketch.length(self, count: Int) -> Text { typed(@grain * count) }

fn typed(length: Mm) -> Text { F64(length).to_fixed(2) }
