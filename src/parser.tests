const card_line = "card width 200 height 100\n"
const barn_scene = card_line + "block barn x 10 width 60 height 30 depth 20\n"

fn mistake(text: Str) -> Text {
  _ = parse(text) catch e { return e.message }
  "accepted"
}

test "settings come in any order, among comments and blank lines" {
  scene = parse(
    "\u{feff}# A hut\r\n\r\ntitle My  hut\nblock hut depth 5 x -3 height 9.5 width 0.01"
      + " # tiny\ncard height 100 width 200 thinnest 1.5"
  )
  expect scene.title == "My hut"
  expect scene.card == Card { width: 200, height: 100, thinnest: 1.5 }
  expect scene.blocks
    == [Block { name: "hut", left: -3.005, right: -2.995, bottom: 0, top: 9.5, depth: 5 }]
}

test "a block on another is measured from the middle of its top" {
  scene = parse(
    card_line + """
      block hall x 20 width 60 height 30 depth 20
      block tower on hall x -5 width 10 height 25 depth 10
      """
  )
  expect scene.blocks[1]
    == Block { name: "tower", left: 10, right: 20, bottom: 30, top: 55, depth: 10 }
}

test "what stands on a mirrored block is mirrored with it" {
  scene = parse(
    card_line + """
      block wing x 50 width 40 height 30 depth 20 mirrored
      block chimney on wing x 10 width 4 height 5 depth 5
      """
  )
  expect scene.blocks.map(block => block.left) == [30, -70, 58, -62]
}

test "a window that lands on its own mirror image is cut once" {
  scene = parse(
    card_line + """
      block wing x 10 width 40 height 30 depth 20 mirrored
      window on wing x -10 up 5 width 10 height 10 round
      """
  )
  expect scene.windows.map(window => window.left) == [-5]
}

test "a window that two lines ask for is cut once" {
  window = "window on barn up 5 width 10 height 10 arched\n"
  expect parse(barn_scene + window + window).windows.map(each => each.line) == [3]
}

test "a stack of mirrored blocks doesn't double where its images coincide" {
  var text = card_line + "block b0 width 50 height 3 depth 9\n"
  for i in 1..=12 {
    text += "block b{i} on b{i - 1} x 1 width 20 height 3 depth 9 mirrored\n"
  }

  expect parse(text).blocks.count(block => block.name == "b12") == 13
}

test "a mirrored block in the middle still mirrors what's on it" {
  scene = parse(
    card_line + """
      block hut width 40 height 30 depth 20 mirrored
      window on hut x 10 up 5 width 6 height 10
      """
  )
  expect scene.blocks.size == 1 and scene.windows.map(window => window.left) == [7, -13]
}

test "a grid of windows is centered on its x, and mirrored about its block" {
  scene =
    parse(barn_scene + "window on barn x 15 up 3 width 4 height 6 across 2 rows 2 gap 2 mirrored")
  expect scene.windows[0]
    == Window { line: 3, shape: :square, left: 20, right: 24, bottom: 3, top: 9, depth: 20 }
  expect scene.windows.map(window => window.left) == [20, 26, 20, 26, -10, -4, -10, -4]
  expect scene.windows.map(window => window.bottom) == [3, 3, 11, 11, 3, 3, 11, 11]
}

test "a window has to be on its block's front" {
  place =
    each("x 25.01", "x -25.01", "up -1", "up 20.01", "rows 3 gap 1", "across 1000000 gap 10000")
  expect mistake(barn_scene + "window on barn width 10 height 10 {place}")
    == `line 3: a window runs off the front of "barn"`
}

expect mistake(barn_scene + "window on barn width 5 height 5 across 2") == "line 3: gap is missing"

test "a gap with no number doesn't swallow the next word" {
  expect mistake(barn_scene + "window on barn width 6 height 10 gap arched")
    == `line 3: gap must be in mm, with at most two decimal places, not "arched"`
}

expect mistake(barn_scene + "window on barn width 5 height 5 rows 0")
  == "line 3: rows must be a whole number from 1 to 1000000"

expect mistake(barn_scene + "window on barn round arched")
  == "line 3: a window can only have one shape"

expect mistake(barn_scene + "window on barn width 10 height 8 pointed")
  == "line 3: the window must be taller than its arch, which is 8 mm"

test "a mistake says what's wrong, and on which line" {
  (line, message) = each(
    ("door", `"door" isn't one of: title, card, block, window, roof`),
    ("roof", "on is missing"),
    ("block", "a block needs a name"),
    ("card width 1 height 1", "the card is given twice"),
    ("block a width 5 height 5", "depth is missing"),
    ("block a width", "width needs a value"),
    ("block a width 5 width 6", "width is given twice"),
    ("block a wide 5", `"wide" isn't one of: on, x, width, height, depth, mirrored`),
    ("block a width 0", "width must be more than 0"),
    ("block a width -5", "width must be more than 0"),
    ("block a width 10000.01", "width can't be more than 10000 mm"),
    ("block a width 90000000000000000", "width can't be more than 10000 mm"),
    ("block a width 5cm", `width must be in mm, with at most two decimal places, not "5cm"`),
    ("block a width 1.005", `width must be in mm, with at most two decimal places, not "1.005"`),
    ("block a on a width 5 height 5 depth 5", `there's no block called "a" above this line`),
  )
  expect mistake(card_line + line) == "line 2: {message}"
}

test "too many windows or blocks are a mistake" {
  mesh = "window on barn width 0.01 height 0.01 gap 0.01 across 1001 rows 1000"
  expect mistake(barn_scene + mesh) == "line 3: a scene can't have more than 1,000,000 windows"

  var tree = card_line + "block b0 width 1 height 1 depth 1\n"
  for i in 1..=12 {
    tree += "block b{i} on b{i - 1} x {1 << i} width 1 height 1 depth 1 mirrored\n"
  }

  expect mistake(tree) == "line 14: a scene can't have more than 5,000 blocks"
}

expect mistake("") == "the scene needs a line such as: card width 180 height 120"
expect mistake("title a\ntitle b") == "line 2: the title is given twice"

expect mistake("block a width 5 height 5 depth 5\nblock a")
  == `line 2: there's already a block called "a"`

test "no setting of any line lets a stray word pass" {
  line = each(
    "card width 200 height 100",
    barn_scene + "block porch width 5 height 5 depth 25",
    barn_scene + "window on barn width 5 height 5",
    barn_scene + "roof on barn width 5 height 5",
  )
  expect mistake(line) == "accepted"

  // The program lists its own settings, so a new one is tried too.
  settings = mistake("{line} stray").cut_text("isn't one of: ").1 else panic("they're listed")
  for setting in settings.split_text(", ") {
    expect mistake("{line} {setting} stray") != "accepted"
  }
}

test "a row of roofs is centered on its x, and mirrored about its block" {
  scene = parse(barn_scene + "roof on barn x 15 width 4 height 6 across 2 gap 2 mirrored")
  expect scene.roofs[0]
    == Roof { block: 0, shape: :gable, left: 20, right: 24, bottom: 30, top: 36, depth: 20 }
  expect scene.roofs.map(roof => roof.left) == [20, 26, -10, -4]
}

test "identical roofs count as one, even on different blocks" {
  scene = parse(
    barn_scene + """
      block wing x 10 width 40 height 30 depth 20
      roof on wing width 10 height 5 dome mirrored
      roof on barn width 10 height 5 dome
      roof on barn width 10 height 5 square
      """
  )
  expect scene.roofs.map(roof => (roof.block, roof.shape)) == [(1, :dome), (0, :square)]
}

test "a mistake in a roof says what's wrong" {
  (settings, message) = each(
    ("width 10", "height is missing"),
    ("height 10", "width is missing"),
    ("width 10 height 5 across 2", "gap is missing"),
    ("width 10 height 5 dome gable", "a roof can only have one shape"),
    ("width 10 height 5 x 25.01", `a roof runs past the side of "barn"`),
    ("width 10 height 5 x -25.01", `a roof runs past the side of "barn"`),
    ("width 10 height 5 across 1000000 gap 10000", `a roof runs past the side of "barn"`),
    (
      "width 10.01 height 5 dome",
      `a dome on "barn" can't be lower than half its width, which is 5.005 mm`,
    ),
    (
      "rows 2",
      `"rows" isn't one of: on, x, width, height, across, gap, gable, dome, square, mirrored`,
    ),
  )
  expect mistake("{barn_scene}roof on barn {settings}") == "line 3: {message}"
}

test "roofs count toward the million windows" {
  mesh = "window on barn width 0.01 height 0.01 gap 0.01 across 1000 rows 1000"
  expect mistake("{barn_scene}roof on barn width 10 height 5\n{mesh}")
    == "line 4: a scene can't have more than 1,000,000 windows and roofs"
}

test "a roof after a million windows is too many, unless its block already has it" {
  roof = "roof on barn width 10 height 5\n"
  mesh = "window on barn width 0.01 height 0.01 gap 0.01"
  too_many = "a scene can't have more than 1,000,000 windows and roofs"
  expect mistake("{barn_scene}{mesh} across 1000 rows 1000\n{roof}") == "line 4: {too_many}"

  full = "{barn_scene}{roof}{mesh} across 999 rows 1001\n"
  expect mistake("{full}{roof}roof on barn width 9 height 5") == "line 6: {too_many}"
}

test "a window may reach into its own block's roofs from earlier lines" {
  roofs = """
    roof on barn x -5 width 10 height 8 square
    roof on barn x 5 width 10 height 12 square
    roof on barn x 20 width 10 height 12 mirrored
    block wing x 10 width 60 height 30 depth 20

    """
  (inside, outside) = each(
    ("up 28 width 20 height 10", "up 28 width 20.01 height 10"),
    ("up 32 width 4 height 6", "up 32 width 4 height 6.01"),
    ("x 2 up 38 width 4 height 4", "x 2 up 38 width 4 height 4 mirrored"),
    ("up 32 width 4 height 4 across 3 gap 16", "up 32 width 4 height 4 across 3 gap 10"),
    ("up 22 width 4 height 4 rows 3 gap 2", "up 22 width 4 height 4 rows 4 gap 2"),
  )
  expect mistake("{barn_scene}{roofs}window on barn {inside}") == "accepted"

  runs_off = "a window runs off the front of"
  expect mistake("{barn_scene}{roofs}window on barn {outside}") == "line 7: {runs_off} \"barn\""
  expect mistake("{barn_scene}{roofs}window on wing {inside}") == "line 7: {runs_off} \"wing\""
  expect mistake("{barn_scene}window on barn {inside}\n{roofs}") == "line 3: {runs_off} \"barn\""
}

test "images of a block that coincide share their roofs" {
  roofed = "block hut width 40 height 30 depth 20 mirrored\nroof on hut x 10 width 10 height 9\n"
  expect mistake(card_line + roofed + "window on hut x -10 up 30 width 2 height 2") == "accepted"
}

test "corners may be half of the card's shorter side, and any more is told that limit" {
  (size, largest) = each(
    ("width 80 height 120", "40"),
    ("width 120 height 100", "50"),
    ("width 80.03 height 120", "40.01"),
    ("width 120 height 25", "12.5"),
  )
  radius = parse("card corners {largest} {size}").card.corner_radius
  expect show(radius) == largest
  expect mistake("card {size} corners {each(show(radius + 0.01), "55", "20000")}")
    == "line 1: corners can't be more than {largest} mm"
}

test "corners are a length like any other" {
  card = "card width 120 height 100 corners"
  expect mistake("{card} {each("0", "-1", "-55")}") == "line 1: corners must be more than 0"
  expect mistake("{card} 1.005")
    == `line 1: corners must be in mm, with at most two decimal places, not "1.005"`
}

type Zeros = Int where 4 <= it <= 400  // Enough that no type of number could hold them all.

test "any length that's too low is told which way to go, however low it is" (zeros: Zeros) {
  (line, lengths, offsets) = each(
    ("card", "width height thinnest corners", ""),
    ("{barn_scene}block porch", "width height depth", "x"),
    ("{barn_scene}window on barn", "width height gap", "x up"),
    ("{barn_scene}roof on barn", "width height gap", "x"),
  )
  keys = lengths.words().list() + offsets.words().list()
  low = each("-10000.01", "-2{"0".repeat(zeros)}", "-2{"0".repeat(zeros)}.25", "-2e{zeros}")
  for key in keys {
    settings = keys.map(each => "{each} {if each == key { low } else { "2" }}").join(" ")
    advice = if offsets.words().has(key) {
      "can't be less than -10000 mm"
    } else {
      "must be more than 0"
    }

    expect mistake("{line} {settings}") == "line {line.lines().size}: {key} {advice}"
  }
}

test "an x may be as low as -10000, and a word that isn't a length is still told so" {
  porch = "{barn_scene}block porch width 5 height 5 depth 5 x"
  expect mistake("{porch} -10000") == "accepted"

  word = each("-20000cm", "-20000.125", "-inf")
  expect mistake("{porch} {word}")
    == "line 3: x must be in mm, with at most two decimal places, not \"{word}\""
}

test "a title is all of the words after title, whatever they are" (picks: List<u8>) {
  vocabulary = ["#", "#1", "a#b", "##", "title", "card", "width", "\"", "\\", "//", "<&>", "é"]
  words = picks.map(pick => vocabulary[Int(pick) % vocabulary.size])
  (indent, space) = each(("", " "), (" \t", " \t "))
  expect parse("{card_line}{indent}title{space}{words.join(space)}").title == words.join(" ")
}

expect parse("{card_line}title#1 Dad").title == "#1 Dad"

test "on every other line, a # begins a comment" {
  line = each(
    "",
    "block porch width 5 height 5 depth 25",
    "window on barn width 5 height 5",
    "roof on barn width 5 height 5",
  )
  comment = each("#", " #title Flat #3", "# title x 5")
  expect parse(barn_scene + line + comment) == parse(barn_scene + line)
  expect parse("card width 200 height 100{comment}") == parse(card_line)
}
