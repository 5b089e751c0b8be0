// Reads a scene from its text. README.md describes the format.
import ./fields { BadLine, Fields, bad_line }
import ./geometry { Mm, show }
import ./scenes {
  Block, Card, Length, Roof, RoofShape, Scene, WindowShape, Window, most_blocks, most_windows,
}
import ./skylines { Skyline }

const default_thinnest: Length = 2

pub data Mistake { message: Text }

// What a line's `x` is measured from: the middle of the card, or of a block. `direction` is -1 on a
// mirrored copy, so that all that's on it is mirrored too.
data Origin { x: Mm = 0, direction: Int = 1 }

// One copy of a named block.
data Placed { block: Block, origin: Origin }

type Draft {
  title: Text? = none,
  card: Card? = none,
  by_name: Map<Text, List<Placed>> = Map(),
  blocks: Set<Block> = Set(),  // Mirror images may land on each other.
  windows: List<Window> = [],
  roofs: Set<Roof> = Set(),
  skylines: Map<Size, Skyline> = Map(),  // The roofs so far on each block that has any.
}

pub fn parse(text: Str) -> Scene {
  var draft = Draft {}
  for index, line in text.trim_prefix("\u{feff}").lines() {
    draft.add_line(index + 1, line) catch BadLine(bad) {
      fail Mistake { message: "line {index + 1}: {bad.message}" }
    }
  }

  card = draft.card
    else fail Mistake { message: "the scene needs a line such as: card width 180 height 120" }
  Scene {
    title: draft.title else "Pop-up card",
    card,
    blocks: draft.blocks.keys(),
    windows: distinct(draft.windows, window => Window { ..window, line: 0 }),
    roofs: distinct(draft.roofs.keys(), roof => Roof { ..roof, block: 0 }),
  }
}

// Keeps the first of any windows or roofs that have the same outline, whichever lines asked for
// them.
fn distinct<T: Key + Plain>(items: [T], outline: fn(T) -> T) -> List<T> {
  var by_outline = Map<T, T>()
  for item in items { _ = by_outline.get_or_insert(outline(item), item) }
  by_outline.values()
}

fn Draft.add_line(edit self, number: Int, line: Str) {
  (content, _) = line.cut('#')
  words = content.words().list()
  match words {
    [] => {}
    ["title", ..] => @set_title(line)
    ["card", ..] => @set_card(words[1..])
    ["block"] => fail bad_line("a block needs a name")
    ["block", name, ..] => @add_block(name, words[2..])
    ["window", ..] => @add_windows(number, words[1..])
    ["roof", ..] => @add_roofs(words[1..])
    [other, ..] => fail bad_line("\"{other}\" isn't one of: title, card, block, window, roof")
  }
}

// This takes the whole line, since a `#` in a title doesn't begin a comment.
fn Draft.set_title(edit self, line: Str) {
  if @title is not none { fail bad_line("the title is given twice") }
  @title = line.trim_start().trim_prefix("title").words().list().join(" ")
}

fn Draft.set_card(edit self, words: [Str]) {
  if @card is not none { fail bad_line("the card is given twice") }
  given = Fields.read(words, ["width", "height", "thinnest", "corners"], ["bare"])
  thinnest = if given.has("thinnest") { given.length("thinnest") } else { default_thinnest }
  (width, height) = (given.length("width"), given.length("height"))
  corner_radius: Mm = if given.has("corners") {
    given.length("corners", largest_radius(width, height))
  } else {
    0
  }

  @card = Card { width, height, thinnest, corner_radius, is_bare: given.has("bare") }
}

// Half of the card's shorter side. A message gives this limit, so a scene has to be able to say it.
fn largest_radius(width: Length, height: Length) -> Mm {
  fields.round_down_to_typed(min(width, height).div(2, :down))
}

fn Draft.add_block(edit self, name: Str, words: [Str]) {
  if @by_name.has(name) { fail bad_line("there's already a block called \"{name}\"") }
  given = Fields.read(words, ["on", "x", "width", "height", "depth"], ["mirrored"])
  width = given.length("width")
  height = given.length("height")
  depth = given.length("depth")
  bases: List<(Origin, Mm)> = if given.has("on") {
    @copies_of(given.word("on")).map(base => (base.origin, base.block.top))
  } else {
    [(Origin {}, 0)]
  }

  var copies = Set<Placed>()
  for (base, bottom) in bases {
    for origin in base.moved_by(given) {
      left = origin.x - width.div(2, :down)
      block = Block { name, left, right: left + width, bottom, top: bottom + height, depth }
      copies.add(Placed { block, origin })
      @blocks.add(block)
    }
  }

  if @blocks.size > most_blocks { fail too_many(most_blocks, "blocks") }
  @by_name[name] = copies.keys()
}

// One line makes a grid of windows, which is centered on its `x`.
fn Draft.add_windows(edit self, line: Int, words: [Str]) {
  keys = ["on", "x", "up", "width", "height", "across", "rows", "gap"]
  given = Fields.read(words, keys, WindowShape.all.map(shape => shape.name) + ["mirrored"])
  shape = only_shape("window", WindowShape.all.filter(each => given.has(each.name)))
    else WindowShape.square
  fronts = @copies_of(given.word("on"))
  across = Series.read(given, "across", "width")
  rows = Series.read(given, "rows", "height")
  up: Mm = if given.has("up") { given.offset("up") } else { 0 }

  images = place_row(across, fronts, given) else fail runs_off(given.word("on"))
  for row in images {
    block = row.block
    sill = block.bottom + up
    if up < 0 or not @reaches(row, sill + rows.span()) { fail runs_off(block.name) }
    if not @has_room_for(across.count * rows.count) {
      fail too_many(most_windows, if @roofs.is_empty() { "windows" } else { "windows and roofs" })
    }

    for (bottom, top) in rows.starting_at(sill) {
      for (left, right) in row.sides() {
        @add_window(Window { line, shape, left, right, bottom, top, depth: block.depth })
      }
    }
  }
}

fn runs_off(block: Str) -> BadLine { bad_line("a window runs off the front of \"{block}\"") }

// Whether the block's front, or the boxes of its roofs, reach this high at each opening of a row.
fn Draft.reaches(self, row: Row, top: Mm) -> Bool {
  if top <= row.block.top { return true }
  skyline = @skylines.get(@number_of(row.block)) else return false
  row.sides().all(((left, right)) => skyline.between(left, right).all(run => run.value >= top))
}

// One line makes a row of roofs, which is centered on its `x`.
fn Draft.add_roofs(edit self, words: [Str]) {
  keys = ["on", "x", "width", "height", "across", "gap"]
  given = Fields.read(words, keys, RoofShape.all.map(shape => shape.name) + ["mirrored"])
  shape =
    only_shape("roof", RoofShape.all.filter(each => given.has(each.name))) else RoofShape.gable
  fronts = @copies_of(given.word("on"))
  across = Series.read(given, "across", "width")
  height = given.length("height")
  radius = across.size.div(2, :down)
  if shape == :dome and height < radius {
    fail bad_line(
      "a dome on \"{given.word("on")}\" can't be lower than half its width, which is {show(radius)} mm"
    )
  }

  images = place_row(across, fronts, given)
    else fail bad_line("a roof runs past the side of \"{given.word("on")}\"")
  for row in images {
    block = @number_of(row.block)
    (bottom, depth) = (row.block.top, row.block.depth)
    for (left, right) in row.sides() {
      @add_roof(Roof { block, shape, left, right, bottom, top: bottom + height, depth })
    }
  }
}

// Roofs are counted one at a time, since one that its block already has doesn't count again.
fn Draft.add_roof(edit self, roof: Roof) {
  if not @has_room_for(1) and not @roofs.has(roof) {
    fail too_many(most_windows, "windows and roofs")
  }

  if @roofs.add(roof) { @skylines.get_or_insert(roof.block, Skyline()).add(roof) }
}

fn Draft.number_of(self, block: Block) -> Size {
  @blocks.position(block) else panic("every copy is one of the blocks")
}

// Whether the scene may have this many more windows or roofs.
fn Draft.has_room_for(self, more: Int) -> Bool {
  @windows.size + @roofs.size + more <= most_windows
}

fn too_many(most: Int, things: Str) -> BadLine {
  bad_line("a scene can't have more than {most.with_commas()} {things}")
}

fn only_shape<T: Plain>(thing: Str, named: [T]) -> T? {
  if named.size > 1 { fail bad_line("a {thing} can only have one shape") }
  named.first()
}

fn Draft.add_window(edit self, window: Window) {
  if window.shape != :round and window.spring() <= window.bottom {
    fail bad_line(
      "the window must be taller than its arch, which is {show(window.top - window.spring())} mm"
    )
  }

  @windows.push(window)
}

fn Draft.copies_of(self, name: Str) -> List<Placed> {
  @by_name.get(name) else fail bad_line("there's no block called \"{name}\" above this line")
}

// Moves sideways by the line's `x`, and the other way too if the line says `mirrored`.
fn Origin.moved_by(self, given: Fields) -> List<Origin> {
  x: Mm = if given.has("x") { given.offset("x") } else { 0 }
  sides: List<Int> = if given.has("mirrored") { [1, -1] } else { [1] }
  sides.map(side => Origin { x: @x + x * (@direction * side), direction: @direction * side })
}

// A row of windows or roofs on one copy of a block. `left` is where the first of them begins.
data Row { block: Block, across: Series, left: Mm }

// Centers a row on the line's `x`, on every copy of its block, along with any mirror image. It's
// none if the row runs past the block's side.
fn place_row(across: Series, fronts: [Placed], given: Fields) -> List<Row>? {
  var images = List<Row>()
  for Placed { block, origin } in fronts {
    for center in origin.moved_by(given) {
      left = center.x - across.span().div(2, :down)
      if left < block.left or left + across.span() > block.right { return none }
      images.push(Row { block, across, left })
    }
  }

  images
}

// The left and the right of each window or roof in the row.
fn Row.sides(self) -> List<(Mm, Mm)> { @across.starting_at(@left) }

// Evenly spaced openings, side by side or one above another.
data Series { count: Int, size: Mm, gap: Mm }

fn Series.read(given: Fields, count_key: Str, size_key: Str) -> Series {
  count = given.count(count_key)
  Series {
    count,
    size: given.length(size_key),
    gap: if count > 1 or given.has("gap") { given.length("gap") } else { 0 },
  }
}

fn Series.span(self) -> Mm { (@size + @gap) * @count - @gap }

// Where each opening begins and ends.
fn Series.starting_at(self, first: Mm) -> List<(Mm, Mm)> {
  List.filled_by(@count, i => {
    start = first + (@size + @gap) * i
    (start, start + @size)
  })
}
