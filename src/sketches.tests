// Grows a random scene a line at a time, both as text and as a model made of cubes.
import random { Rng }
import ./cubes { Cuboid, Model, card_width, half }
import ./geometry { Mm }

// How large a cube is, from the least that a scene can say to nearly the most.
pub table Grain | size: Mm {
  whole         | 1
  least         | 0.01
  tiny          | 0.02
  odd           | 0.37
  inch_tenth    | 2.54
  huge          | 470
}

// In cubes.
pub type Thinnest = Int where 1 <= it <= 4

// What a `block` line made: the block that it describes, and the mirrors that make each copy of it.
// A mirror is the sum of any x and its image, and the last in a list is the first to be used.
data Named { block: Cuboid, copies: List<List<Int>> }

const ground = Named {
  block: Cuboid { left: 0, right: card_width, bottom: 0, top: 0, depth: 11 },
  copies: [[]],
}

pub type Sketch {
  pub readonly text: Text,
  pub readonly model: Model,
  grain: Mm,
  named: List<Named> = [],
}

pub fn Sketch.new(grain: Grain, thinnest: Thinnest) -> Sketch {
  size = grain.size
  text = "card width {typed(size * card_width)} height {typed(size * half)} "
    + "thinnest {typed(size * thinnest)}\n"
  Sketch { grain: size, text, model: Model { thinnest } }
}

// The same scene with one more block or window, which may spoil it.
pub fn Sketch.with_more(self, edit rng: Rng) -> Sketch {
  loop {
    var larger = self
    if larger.add_something(edit rng) { return larger }
  }
}

// Returns false if a scene can't say it.
fn Sketch.add_something(edit self, edit rng: Rng) -> Bool {
  kind = if @named.is_empty() { 0 } else { rng.below(6) }
  if kind == 0 { return @add_block(ground, "", edit rng) }
  number = rng.below(@named.size)
  base = @named[number]
  if kind == 1 { return @add_block(base, "on b{number}", edit rng) }
  @add_windows(base, "on b{number}", edit rng)
}

fn Sketch.add_block(edit self, base: Named, on: Str, edit rng: Rng) -> Bool {
  under = base.block
  left = under.left + rng.below(under.right - under.left)
  right = min(left + 1 + rng.below(16), under.right + rng.below(2))
  (place, copies) = @place(base, left, right, edit rng) else return false
  height = 1 + rng.below(13)
  depth = 1 + rng.below(under.depth + 1)
  size = "width {@length(right - left)} height {@length(height)} depth {@length(depth)}"
  @text += "block b{@named.size} {on} {place} {size}\n"

  block = Cuboid { left, right, bottom: under.top, top: under.top + height, depth }
  @named.push(Named { block, copies })
  for mirrors in copies { @model.blocks.push(reflected(block, mirrors)) }
  true
}

fn Sketch.add_windows(edit self, base: Named, on: Str, edit rng: Rng) -> Bool {
  front = base.block
  gap = 1 + rng.below(3)
  columns = openings(front.left, front.right, gap, edit rng)
  rows = openings(front.bottom, front.top, gap, edit rng)
  (place, copies) =
    @place(base, columns[0].0, columns[columns.size - 1].1, edit rng) else return false
  size = "width {@length(columns[0].1 - columns[0].0)} height {@length(rows[0].1 - rows[0].0)}"
  grid = "across {columns.size} rows {rows.size} gap {@length(gap)}"
  @text += "window {on} {place} up {@length(rows[0].0 - front.bottom)} {size} {grid}\n"

  for (left, right) in columns {
    for (bottom, top) in rows {
      window = Cuboid { left, right, bottom, top, depth: front.depth }
      for mirrors in copies { @model.windows.push(reflected(window, mirrors)) }
    }
  }

  true
}

// Where each of one or more evenly spaced openings begins and ends, between `low` and `high`.
fn openings(low: Int, high: Int, gap: Int, edit rng: Rng) -> List<(Int, Int)> {
  first = low + rng.below(high - low)
  room = if rng.below(2) == 0 { high - first } else { min(high - first, 5) }
  size = 1 + rng.below(room)
  all = List.filled_by(1 + rng.below(3), i => first + (size + gap) * i)
  all.map(start => (start, start + size)).filter(((_, end)) => end <= high)
}

// The words that put something from `left` to `right` on a base, and the copies that they make.
// This is none if its x would need a third decimal place.
fn Sketch.place(
  self,
  base: Named,
  left: Int,
  right: Int,
  edit rng: Rng,
) -> (Text, List<List<Int>>)? {
  mirror = base.block.left + base.block.right
  x = (@grain * (left + right - mirror)).div(2, :down)
  if x.units % 10 != 0 { return none }
  if rng.below(3) > 0 { return ("x {typed(x)}", base.copies) }

  // Something in the middle is its own image.
  images = base.copies.filter(_ => x != 0).map(mirrors => mirrors + [mirror])
  ("x {typed(x)} mirrored", base.copies + images)
}

fn reflected(original: Cuboid, mirrors: [Int]) -> Cuboid {
  var image = original
  for _, mirror in reverse mirrors {
    image = Cuboid { ..image, left: mirror - image.right, right: mirror - image.left }
  }

  image
}

fn Sketch.length(self, count: Int) -> Text { typed(@grain * count) }

fn typed(length: Mm) -> Text { F64(length).to_fixed(2) }
