// Reads a scene from its text. README.md describes the format.
import ./fields { BadLine, Fields, bad_line }
import ./geometry { Mm }
import ./scenes { Block, Card, Length, Scene }

const default_thinnest: Length = 2

pub data Mistake { message: Text }

// What a line's `x` is measured from: the middle of the card's floor, or of a block's top.
// `direction` is -1 on a mirrored copy, so that all that's on it is mirrored too.
data Anchor { center: Mm = 0, top: Mm = 0, direction: Int = 1 }

type Draft {
  title: Text? = none,
  card: Card? = none,
  blocks: List<Block> = [],
  anchors: Map<Text, List<Anchor>> = Map(),  // There's one for each copy of a named block.
}

pub fn parse(text: Str) -> Scene {
  var draft = Draft {}
  for index, line in text.trim_prefix("\u{feff}").lines() {
    draft.add_line(line) catch BadLine(bad) {
      fail Mistake { message: "line {index + 1}: {bad.message}" }
    }
  }

  card = draft.card
    else fail Mistake { message: "the scene needs a line such as: card width 180 height 120" }
  Scene { title: draft.title else "Pop-up card", card, blocks: draft.blocks }
}

fn Draft.add_line(edit self, line: Str) {
  (content, _) = line.cut('#')
  words = content.words().list()
  match words {
    [] => {}
    ["title", ..] => @set_title(words[1..])
    ["card", ..] => @set_card(words[1..])
    ["block"] => fail bad_line("a block needs a name")
    ["block", name, ..] => @add_block(name, words[2..])
    [other, ..] => fail bad_line("\"{other}\" isn't one of: title, card, block")
  }
}

fn Draft.set_title(edit self, words: [Str]) {
  if @title is not none { fail bad_line("the title is given twice") }
  @title = words.join(" ")
}

fn Draft.set_card(edit self, words: [Str]) {
  if @card is not none { fail bad_line("the card is given twice") }
  given = Fields.read(words, ["width", "height", "thinnest"], [])
  thinnest = if given.has("thinnest") { given.length("thinnest") } else { default_thinnest }
  @card = Card { width: given.length("width"), height: given.length("height"), thinnest }
}

fn Draft.add_block(edit self, name: Str, words: [Str]) {
  if @anchors.has(name) { fail bad_line("there's already a block called \"{name}\"") }
  given = Fields.read(words, ["on", "x", "width", "height", "depth"], ["mirrored"])
  half_width = given.length("width").div(2, :down)
  height = given.length("height")
  depth = given.length("depth")
  bases: List<Anchor> = if given.has("on") { @anchors_of(given.word("on")) } else { [Anchor {}] }

  var copies = List<Anchor>()
  for place in places(bases, given) {
    top = place.top + height
    left = place.center - half_width
    right = place.center + half_width
    @blocks.push(Block { name, left, right, bottom: place.top, top, depth })
    copies.push(Anchor { ..place, top })
  }

  @anchors[name] = copies
}

fn Draft.anchors_of(self, name: Str) -> List<Anchor> {
  @anchors.get(name) else fail bad_line("there's no block called \"{name}\" above this line")
}

// Moves each base sideways by the line's `x`, and the other way too if the line says `mirrored`.
fn places(bases: [Anchor], given: Fields) -> List<Anchor> {
  x: Mm = if given.has("x") { given.offset("x") } else { 0 }
  sides: List<Int> = if given.has("mirrored") and x != 0 { [1, -1] } else { [1] }
  bases.flat_map(base => sides.map(side => {
    direction = base.direction * side
    Anchor { ..base, center: base.center + x * direction, direction }
  }))
}
