import html
import random
import ./growth
import ./helpers { design_of, design_of_scene, hut, town_hall }
import ./lines { Line }
import ./pictures { Element, Point, Stroke, elements, length, lengths }
import ./preview
import ./sketches { Grain, Radius, Sketch }
import ./summary

fn template_of(scene: Str) -> List<Element> { elements(draw(design_of_scene(scene))) }

test "one unit of the template is one millimeter" {
  picture = draw(design_of(""))
  expect picture.contains(`width="216mm" height="236mm"`)
  expect picture.contains(`viewBox="-108 -108 216 236"`)
}

test "fractions of a millimeter are drawn exactly" {
  expect draw(design_of("block hut width 25.45 height 30.1 depth 6.35"))
    .contains(`d="M-12.725,-23.75 L12.725,-23.75"`)
}

test "a title can't break the picture" {
  picture = draw(design_of("title Tom & <Jo>\u{1}\u{ffff}"))
  expect picture.contains("Tom &amp; &lt;Jo&gt;")
  expect not picture.contains("\u{1}") and not picture.contains("\u{ffff}")
}

type Hundredths = Int where 200 <= it <= 1_000_000

test "any card prints at full size, with the whole sheet and its key on the page" (
  width: Hundredths,
  height: Hundredths,
) {
  (side, half) = (Mm.units(width * 5), Mm.units(height * 10))
  drawn = template_of("card width {show(side * 2)} height {show(half)}")
  page = drawn[0]
  [left, top, across, down] = lengths(page.get("viewbox")) else panic("a box has four numbers")
  expect page.get("width") == "{show(across)}mm" and page.get("height") == "{show(down)}mm"

  for path in drawn.filter(each => each.tag.name == "path") {
    for point in points_on_page(path) {
      expect left < point.x < left + across and top < point.y < top + down

      // The key is kept off the sheet, where it would look like a cut or a fold.
      expect (point.x.abs() <= side and point.y.abs() <= half) != path.is_in("key")
    }
  }

  outline = points_on_page(layer(drawn, "cut"))
  expect outline.has(Point { x: -side, y: -half }) and outline.has(Point { x: side, y: half })
}

// The ends of a path's strokes. A group may move them, but nothing may scale them.
fn points_on_page(path: Element) -> List<Point> {
  var points = path.figures().flat_map(figure => figure.flat_map(each => [each.from, each.to]))
  for transform in path.all_of("transform") {
    expect transform.starts_with("translate(")
    [x, y] = lengths(transform) else panic("a move has two numbers")
    points = points.map(point => Point { x: point.x + x, y: point.y + y })
  }

  points
}

fn hut_template() -> List<Element> { elements(draw(design_of(hut))) }

fn layer(drawn: [Element], id: Str) -> Element {
  [path] = drawn.filter(each => each.is_in(id)) else panic("a layer is one path")
  path
}

// The path that a label of the key is about, which ends just to its left.
fn beside_label(drawn: [Element], words: Str) -> Element {
  [label] = drawn.filter(each => each.is_in("key") and each.text == words)
    else panic("the key should say {words} once")
  (x, y) = (length(label.get("x")), length(label.get("y")))
  [path] = drawn.filter(each => {
    each.is_in("key") and each.figures().any(figure => {
      figure.any(part => 0 < x - part.to.x < 4 and 0 <= y - part.to.y < 2)
    })
  }) else panic("one line should be beside {words}")

  path
}

test "the key's bar is as long as it says" {
  xs = points_on_page(
    beside_label(hut_template(), "Print at 100%, so that this bar is 50 mm long.")
  )
    .map(point => point.x)
    .sorted()
  expect xs[xs.size - 1] - xs[0] == 50
}

// Everything about a path but where it goes.
fn style(path: Element) -> List<(Text, Text)> {
  path.tag.attributes.filter(((name, _)) => name != "d")
}

// design.tests checks that the card rises if each layer is cut or folded as its name says.
test "the key shows each layer's line beside what to do there" {
  (id, words) =
    each(("cut", "cut"), ("inward", "fold inward (valley)"), ("outward", "fold outward (mountain)"))
  drawn = hut_template()
  expect style(beside_label(drawn, words)) == style(layer(drawn, id))
}

test "only cuts are solid, and each layer has its own color and its own dashes" {
  drawn = hut_template()
  paths = ["cut", "inward", "outward"].map(id => layer(drawn, id))
  expect paths[0].get("stroke-dasharray") == "none"
  for fold in paths[1..] {
    expect lengths(fold.get("stroke-dasharray")).all(dash => 0.3 <= dash <= 3)
  }

  // A cutting machine goes by the color, and someone with a black and white print by the dashes.
  for name in ["stroke", "stroke-dasharray"] {
    expect Set.of(paths.map(path => path.get(name))).size == 3
  }

  for path in paths {
    expect path.get("fill") == "none" and 0.1 <= length(path.get("stroke-width")) <= 0.5
    red_green_blue = path.get("stroke").trim_prefix("#").bytes.chunks(2).list()
    expect red_green_blue.any(part => part.parse_digits(16) is some(level) and level < 128)
  }
}

test "nothing but the three layers is drawn on the sheet, and the cuts come last" {
  drawn = hut_template().filter(each => not each.is_in("key"))
  expect drawn.map(each => each.tag.name)
    == ["svg", "title", "g", "path", "g", "path", "g", "path", "g"]
  expect drawn.filter(each => each.tag.name == "g").map(each => each.get("id"))
    == ["inward", "outward", "cut", "key"]
}

test "every line and word of the template shows, even beside a narrow card" {
  drawn = template_of("card width 20 height 20")
  expect drawn.all(each => each.tag.name != "path" or each.shows("stroke"))

  // The key begins a margin in from the page's side, and a letter is about half as wide as it's
  // high.
  room = lengths(drawn[0].get("viewbox"))[2] - margin * 2
  for label in drawn.filter(each => each.tag.name == "text") {
    size = length(label.all_of("font-size").last() else "")
    x = if label.get("x") == "" { Mm.units(0) } else { length(label.get("x")) }
    expect label.shows("fill") and size >= 2.5
    expect x + (size * label.text.size).div(2, :up) <= room
  }
}

// The proofs end at a design's lines, so this follows those of a real card into the picture.
test "the town hall's layers have just its lines, and a curve for each curved window" {
  planned = design_of_scene(town_hall.utf8_lossy())
  drawn = elements(draw(planned))
  for kind in Kind.all {
    figures = layer(drawn, kind.name).figures()
    straight = figures.join([]).filter(part => part.arc is none).map(part => {
      Line { kind, x1: part.from.x, y1: part.from.y, x2: part.to.x, y2: part.to.y }
    })

    expect straight == planned.lines.filter(line => line.kind == kind)
    expect figures.size - straight.size == if kind == :cut { 17 } else { 0 }
  }
}

// How much bare paper shows along a fold. A viewer begins the dashes anew for each line.
fn gaps_in(path: Element, fold: Stroke) -> Mm {
  dashes = lengths(path.get("stroke-dasharray"))
  var left = fold.to.x - fold.from.x, bare: Mm = 0, at = 0
  while left > 0 {
    part = min(dashes[at % dashes.size], left)
    if at % 2 == 1 { bare += part }
    left -= part
    at += 1
  }

  bare
}

// In a black and white print, only its gaps tell a fold from a cut.
fn expect_dashed_folds(scene: Str) {
  drawn = template_of(scene)
  for id in ["inward", "outward"] {
    path = layer(drawn, id)
    for fold in path.figures().join([]) { expect gaps_in(path, fold) >= 0.4 }
  }
}

test "a flagpole's folds don't look like cuts" {
  expect_dashed_folds("card width 80 height 60\nblock pole width 2 height 30 depth 10")
}

// In hundredths of a millimeter. Under 1 mm, there's no room for a dash and a gap.
type ShortFold = Int where 100 <= it <= 500

test "a fold shows a gap, however short the card lets it be" (size: ShortFold) {
  width = show(Mm.units(size * 10))
  expect_dashed_folds(
    "card width 80 height 60 thinnest {width}\nblock pole width {width} height 30 depth 10"
  )
}

fn cuts_of(scene: Str) -> List<Stroke> { layer(template_of(scene), "cut").figures().join([]) }

fn straight_lengths(cuts: [Stroke]) -> List<Mm> {
  cuts.filter(cut => cut.arc is none).map(cut => cut.to.x - cut.from.x + cut.to.y - cut.from.y)
}

test "each straight side stops where its curves begin, and one with no length isn't drawn" {
  expect straight_lengths(cuts_of("card width 120 height 100 corners 8")) == [104, 104, 184, 184]
  expect straight_lengths(cuts_of("card width 80 height 120 corners 40")) == [160, 160]
}

// Whether the strokes make one closed loop, if each may be cut from either end.
fn is_one_loop(strokes: [Stroke]) -> Bool {
  var left = copy strokes[1..], pen = strokes[0].to
  while pen != strokes[0].from {
    at = left.find_where(each => each.from == pen or each.to == pen) else return false
    next = left.remove(at)
    pen = if next.from == pen { next.to } else { next.from }
  }

  left.is_empty()
}

test "any rounded outline is one unbroken cut, whose halves match" (
  width: Hundredths,
  height: Hundredths,
  wish: Hundredths,
) {
  largest = min(width, height) / 2
  radius = Mm.units(each(1, 1 + wish % largest, largest) * 10)
  (side, half) = (Mm.units(width * 5), Mm.units(height * 10))
  outline = cuts_of("card width {show(side * 2)} height {show(half)} corners {show(radius)}")
  expect is_one_loop(outline) and outline.all(cut => cut.from != cut.to)
  expect outline.count(cut => cut.arc is not none) == 4

  for cut in outline {
    ends = Set.of([cut.from, cut.to].map(end => Point { ..end, y: -end.y }))
    expect outline.any(other => Set.of([other.from, other.to]) == ends and other.arc == cut.arc)

    // A curve that keeps this far from its center runs smoothly into both sides.
    center = Point { x: side - radius, y: half - radius }.vector()
    for point in cut.points() {
      expect ((point.abs() - center).length() - F64(radius)).abs() < 0.000_001
    }
  }
}

test "rounding the corners moves nothing else, even at a notch in the sheet's side" {
  building = """
    block hut x 40 width 40 height 30 depth 20
    roof on hut width 20 height 10 dome
    window on hut x 15 up 5 width 10 height 5
    """
  [square, rounded] = ["", "corners 8"].map(corners => {
    template_of("card width 120 height 100 {corners}\n{building}")
  }) else panic("there are two")

  expect square.filter(each => not each.is_in("cut"))
    == rounded.filter(each => not each.is_in("cut"))
  expect style(layer(square, "cut")) == style(layer(rounded, "cut"))

  // Just the top, the bottom, the left side and the two parts of the right side change.
  (before, after) =
    (layer(square, "cut").figures().join([]), layer(rounded, "cut").figures().join([]))
  expect straight_lengths(before.filter(cut => not after.has(cut))) == [120, 120, 200, 110, 85]
  expect straight_lengths(after.filter(cut => not before.has(cut))) == [104, 104, 184, 102, 77]
}

test "any bare page is exactly the sheet, at full size" (width: Hundredths, height: Hundredths) {
  (side, half) = (Mm.units(width * 5), Mm.units(height * 10))
  drawn = template_of("card bare width {show(side * 2)} height {show(half)}")
  page = drawn[0]
  expect page.get("width") == "{show(side * 2)}mm" and page.get("height") == "{show(half * 2)}mm"
  expect lengths(page.get("viewbox")) == [-side, -half, side * 2, half * 2]

  outline = points_on_page(layer(drawn, "cut"))
  expect outline.all(point => point.x.abs() == side and point.y.abs() == half)
  expect Set.of(outline).size == 4
}

// What's drawn on a template's page, and the ids of the groups that it's in.
fn contents(planned: Design) -> List<(html.Tag, Text, List<Text>)> {
  elements(draw(planned))[1..].map(each => (each.tag, each.text, each.all_of("id")))
}

test "a bare card loses its title and key, and keeps its lines, its report and its preview" (
  seed: u64,
  grain: Grain,
  corner_radius: Radius,
) {
  var rng = random.new(seed)
  sketch =
    growth.judged_by_program(Sketch(grain, 1, has_roofs: true, corner_radius), 40, edit rng).last
  usual = design_of_scene(sketch.text)
  bare = design_of_scene(sketch.text.replace("card ", "card bare "))
  expect contents(bare) == contents(usual).filter(((_, _, ids)) => not ids.has("key"))
  expect summary.describe(bare) == summary.describe(usual)
  expect preview.draw(bare) == preview.draw(usual)
}
