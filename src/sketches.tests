// Grows a random scene a line at a time, both as text and as a model made of cubes.
import random { Rng }
import ./cubes { Cuboid, Model, Roof, Window, card_width, half }
import ./geometry { Mm }

// How large a cube is, from the least that a scene can say to nearly the most.
pub table Grain | size: Mm {
  whole         | 1
  least         | 0.01
  tiny          | 0.02
  odd           | 0.37
  inch_tenth    | 2.54
  huge          | 450
}

// In cubes.
pub type Thinnest = Int where 1 <= it <= 4
pub type Rise = Int where 1 <= it <= 4
pub type Radius = Int where 0 <= it <= 10

// What a `block` line made: the block that it describes, and the mirrors that make each copy of it.
// A mirror is the sum of any x and its image, and the last in a list is the first to be used.
data Named { block: Cuboid, copies: List<List<Int>>, roofs: List<Cuboid> = [] }

const ground = Named {
  block: Cuboid { left: 0, right: card_width, bottom: 0, top: 0, depth: 11 },
  copies: [[]],
}

pub type Sketch {
  pub readonly text: Text,
  pub readonly model: Model,
  pub readonly grain: Mm,
  has_roofs: Bool,
  named: List<Named> = [],
}

pub fn Sketch.new(
  grain: Grain,
  thinnest: Thinnest,
  has_roofs: Bool = false,
  corner_radius: Radius = 0,
) -> Sketch {
  size = grain.size
  rounding = if corner_radius > 0 { " corners {typed(size * corner_radius)}" } else { "" }
  text = "card width {typed(size * card_width)} height {typed(size * half)} "
    + "thinnest {typed(size * thinnest)}{rounding}\n"
  Sketch { grain: size, has_roofs, text, model: Model { thinnest, corner_radius } }
}

// Begins with a hall whose gable is as wide as it can be, since few random scenes have room for
// one.
pub fn Sketch.gabled(grain: Grain, thinnest: Thinnest, rise: Rise) -> Sketch {
  var sketch = Sketch(grain, thinnest, has_roofs: true)
  (top, depth) = (thinnest * 2, rise + thinnest)
  hall = Cuboid { left: thinnest, right: card_width - thinnest, bottom: 0, top, depth }
  area = Cuboid { left: top, right: card_width - top, bottom: top, top: top + rise, depth }
  sketch.text += "block b0 {sketch.size_of(hall)} depth {sketch.length(depth)}\n"
    + "roof on b0 {sketch.size_of(area)}\n"
  sketch.named.push(Named { block: hall, copies: [[]], roofs: [area] })
  sketch.model.blocks.push(hall)
  sketch.model.roofs.push(Roof { area, shape: "gable", rise })
  sketch
}

// The same scene with one more block, roof or window, which may spoil it.
pub fn Sketch.with_more(self, edit rng: Rng) -> Sketch {
  loop {
    var larger = self
    if larger.add_something(edit rng) { return larger }
  }
}

// The name from each `block` line that made a block which the model hides.
pub fn Sketch.hidden_names(self) -> List<Text> {
  var names = List<Text>()
  for number, Named { block, copies, .. } in @named {
    if copies.any(mirrors => @model.hides(reflected(block, mirrors))) { names.push("b{number}") }
  }

  names
}

// Returns false if a scene can't say it.
fn Sketch.add_something(edit self, edit rng: Rng) -> Bool {
  gables = @model.roofs.filter(roof => roof.shape == "gable")
  if rng.choice(gables) is some(gable) and rng.below(4) == 0 {
    return @add_neighbor(gable.area, edit rng)
  }

  kind = if @named.is_empty() { 0 } else { rng.below(12) }
  if kind == 0 { return @add_block(ground, "", edit rng) }
  number = rng.below(@named.size)
  base = @named[number]
  if kind == 1 { return @add_block(base, "on b{number}", edit rng) }
  if @has_roofs and kind < 7 { return @add_roofs(number, edit rng) }
  @add_windows(base, "on b{number}", edit rng)
}

fn Sketch.add_block(edit self, base: Named, on: Str, edit rng: Rng) -> Bool {
  under = base.block

  // Half of the blocks are large, to leave room for windows.
  least = 1 + rng.below(2) * 8
  left = under.left + rng.below(max(under.right - under.left - least + 1, 1))
  right = min(left + least + rng.below(16), under.right + rng.below(2))
  top = under.top + least + rng.below(14 - least)
  depth = 1 + rng.below(under.depth + 1)
  @put(Cuboid { left, right, bottom: under.top, top, depth }, base, on, edit rng)
}

// A block that's flush with a gable or stands before it, and has a top corner near one of its feet.
fn Sketch.add_neighbor(edit self, gable: Cuboid, edit rng: Rng) -> Bool {
  reach = @model.thinnest
  foot = if rng.below(2) == 0 { gable.left } else { gable.right }
  side = foot + rng.below(2) * (rng.below(reach * 2 + 1) - reach)
  other = rng.below(card_width + 1)
  top = gable.bottom - rng.below(reach + 1)
  depth = gable.depth + rng.below(reach + 3)
  block = Cuboid { left: min(side, other), right: max(side, other), bottom: 0, top, depth }
  side != other and top > 0 and @put(block, ground, "", edit rng)
}

fn Sketch.put(edit self, block: Cuboid, base: Named, on: Str, edit rng: Rng) -> Bool {
  (place, copies) = @place(base, block.left, block.right, edit rng) else return false
  @text += "block b{@named.size} {on} {place} {@size_of(block)} depth {@length(block.depth)}\n"
  @named.push(Named { block, copies })
  for mirrors in copies { @model.blocks.push_unique(reflected(block, mirrors)) }
  true
}

fn Sketch.add_roofs(edit self, number: Int, edit rng: Rng) -> Bool {
  base = @named[number]
  Cuboid { top: bottom, depth, .. } = base.block
  (size, tall) = (1 + rng.below(7), 1 + rng.below(max(min(depth, half - depth - bottom), 0) + 1))
  (shape, width, height, rise) = match rng.below(8) {
    0..=2 => ("gable", size * 2 - rng.below(2), tall, tall)
    3..=6 => ("dome", size * 2, max(size, tall), size)
    else => ("square", size, tall, 0)
  }

  margin = if rng.below(3) == 0 { 0 } else { @model.thinnest }
  gap = max(margin + rng.below(2), 1)
  columns = spaced(base.block.left + margin, base.block.right - margin, width, gap, edit rng)
  if columns.is_empty() { return false }

  (place, copies) =
    @place(base, columns[0].0, columns[columns.size - 1].1, edit rng) else return false
  row = "across {columns.size} gap {@length(gap)}"
  @text += "roof on b{number} {place} width {@length(width)} height {@length(height)} {row} {shape}\n"

  for (left, right) in columns {
    area = Cuboid { left, right, bottom, top: bottom + height, depth }
    @named[number].roofs.push(area)
    if copies != base.copies { @named[number].roofs.push(base.image_of(area)) }
    for mirrors in copies {
      @model.roofs.push_unique(Roof { area: reflected(area, mirrors), shape, rise })
    }
  }

  true
}

fn Named.image_of(self, area: Cuboid) -> Cuboid { reflected(area, [@block.left + @block.right]) }

// Where windows may go: the block's front, or one of its roofs and a little of the front below it.
fn Named.room(self, edit rng: Rng) -> Cuboid {
  if @roofs.is_empty() or rng.below(3) == 0 { return @block }
  roof = @roofs[rng.below(@roofs.size)]
  Cuboid { ..roof, bottom: max(roof.bottom - 2, @block.bottom) }
}

fn Sketch.add_windows(edit self, base: Named, on: Str, edit rng: Rng) -> Bool {
  front = base.room(edit rng)
  (shape, width, height, rise) = opening(edit rng)

  // Few windows would be accepted if they didn't often leave just enough paper around them.
  margin = if rng.below(3) == 0 { 0 } else { @model.thinnest }
  gap = max(margin + rng.below(2), 1)
  columns = spaced(front.left + margin, front.right - margin, width, gap, edit rng)
  rows = spaced(front.bottom + rng.below(2) * margin, front.top - margin, height, gap, edit rng)
  if columns.is_empty() or rows.is_empty() { return false }

  (place, copies) =
    @place(base, columns[0].0, columns[columns.size - 1].1, edit rng) else return false

  // A mirrored window in a roof needs a roof on the other side too.
  image = Cuboid { ..base.image_of(front), bottom: base.block.top }
  if front != base.block and copies != base.copies and not base.roofs.has(image) { return false }

  size = "width {@length(width)} height {@length(height)}"
  grid = "across {columns.size} rows {rows.size} gap {@length(gap)}"
  @text += "window {on} {place} up {@length(rows[0].0 - base.block.bottom)} {size} {grid} {shape}\n"

  for (left, right) in columns {
    for (bottom, top) in rows {
      for mirrors in copies {
        area = reflected(Cuboid { left, right, bottom, top, depth: front.depth }, mirrors)
        @model.windows.push_unique(Window { area, shape, rise })
      }
    }
  }

  true
}

// A window's shape, its width, its height and the height of its curve, all in whole cubes.
fn opening(edit rng: Rng) -> (Text, Int, Int, Int) {
  most = if rng.below(3) == 0 { 17 } else { 4 }
  (width, height, scale) = (1 + rng.below(most), 1 + rng.below(most), 1 + rng.below(2))
  match rng.below(7) {
    0 => ("round", width, height, height)
    1 => ("arched", width * 2, width + height, width)
    2 | 3 => ("pointed", scale * 5, scale * 4 + height, scale * 4)
    else => ("square", width, height, 0)
  }
}

// Where each of up to three evenly spaced openings begins and ends, between `low` and `high`.
fn spaced(low: Int, high: Int, size: Int, gap: Int, edit rng: Rng) -> List<(Int, Int)> {
  first = low + rng.below(max(high - low - size + 1, 1))
  starts = List.filled_by(1 + rng.below(3), i => first + (size + gap) * i)
  starts.map(start => (start, start + size)).filter(((_, end)) => end <= high)
}

// The words that put something from `left` to `right` on a base, and the copies that they make.
// This is none if its x would need a third decimal place.
fn Sketch.place(
  self,
  base: Named,
  left: Int,
  right: Int,
  edit rng: Rng,
) -> (Text, List<List<Int>>)? {
  mirror = base.block.left + base.block.right
  x = (@grain * (left + right - mirror)).div(2, :down)
  if x.units % 10 != 0 { return none }
  if rng.below(3) > 0 { return ("x {typed(x)}", base.copies) }

  images = base.copies.map(mirrors => mirrors + [mirror])
  ("x {typed(x)} mirrored", base.copies + images)
}

fn reflected(original: Cuboid, mirrors: [Int]) -> Cuboid {
  var image = original
  for _, mirror in reverse mirrors {
    image = Cuboid { ..image, left: mirror - image.right, right: mirror - image.left }
  }

  image
}

fn Sketch.size_of(self, area: Cuboid) -> Text {
  "width {@length(area.right - area.left)} height {@length(area.top - area.bottom)}"
}

fn Sketch.length(self, count: Int) -> Text { typed(@grain * count) }

fn typed(length: Mm) -> Text { F64(length).to_fixed(2) }
