// Reads an SVG picture back, so that tests can ask what it shows. It knows only the parts of SVG
// that the program draws with, and panics at any other.
import html { Tag }
import vectors { Vec2, vec2 }
import ./geometry { Mm }

// `parents` has the elements around this one, from the outermost in. Names are in lower case.
pub data Element { tag: Tag, parents: List<Tag>, text: Text = "" }

// Every element, in the order that they're drawn.
pub fn elements(picture: Str) -> List<Element> {
  var found = List<Element>(), open = List<Size>()
  for token in html.tokens(picture) {
    match token {
      :start(tag) => {
        found.push(Element { tag, parents: open.map(at => found[at].tag) })
        if not tag.is_self_closing { open.push(found.size - 1) }
      }
      :end(name) => expect open.pop() is some(at) and found[at].tag.name == name
      :text(text) => if open.last() is some(at) { found[at].text.add(text) }
      :comment(_) => {}
    }
  }

  expect open.is_empty()
  found
}

pub fn Element.get(self, name: Str) -> Text { @tag.get(name) else "" }

pub fn Element.is_in(self, id: Str) -> Bool { @parents.any(parent => parent.get("id") == id) }

// The values that this element and those around it give to an attribute, from the outermost in.
pub fn Element.all_of(self, name: Str) -> List<Text> {
  (@parents + [@tag]).filter_map(tag => Text(try tag.get(name)))
}

// Whether the element's "fill" or its "stroke" is a color, and nothing hides it.
pub fn Element.shows(self, paint: Str) -> Bool {
  @all_of(paint).last() is some(color)
    and color.starts_with("#")
    and ["display", "visibility", "opacity"].all(name => @all_of(name).is_empty())
}

pub fn length(word: Str) -> Mm { Mm.read(word) else panic("{word} isn't a length") }

// The numbers in a list such as "1 2" or "translate(1 2)".
pub fn lengths(text: Str) -> List<Mm> {
  (before, inside) = text.cut('(')
  (inside?.trim_suffix(")") else before).words().map(length)
}

pub data Point { x: Mm, y: Mm }

// A straight line, or the shorter arc of an ellipse.
pub data Stroke { from: Point, to: Point, arc: Arc? }
pub data Arc { radii: Point, is_clockwise: Bool }

// The strokes of a path. A new figure begins each time that the pen is lifted.
pub fn Element.figures(self) -> List<List<Stroke>> {
  var figures = List<List<Stroke>>(), pen = Point { x: 0, y: 0 }, start = pen
  for (command, numbers) in commands(@get("d")) {
    if command == 'M' and numbers is [x, y] {
      figures.push([])
      start = Point { x, y }
      pen = start
      continue
    }

    var arc: Arc? = none
    to = match (command, numbers[..]) {
      ('L', [x, y]) => Point { x, y }
      ('h', [x]) => Point { ..pen, x: pen.x + x }
      ('v', [y]) => Point { ..pen, y: pen.y + y }
      ('Z', []) => start
      ('A', [x_radius, y_radius, tilt, is_long, sweep, x, y]) if tilt == 0 and is_long == 0 => {
        arc = Arc { radii: Point { x: x_radius, y: y_radius }, is_clockwise: sweep == 1 }
        Point { x, y }
      }
      else => panic("can't draw {command} {numbers}")
    }

    figures[figures.size - 1].push(Stroke { from: pen, to, arc })
    pen = to
  }

  figures
}

pub fn Point.vector(self) -> Vec2<F64> { vec2(F64(@x), F64(@y)) }

// Points along the stroke, including its ends and its middle.
pub fn Stroke.points(self) -> List<Vec2<F64>> {
  arc = @arc else return [@from.vector(), @to.vector()]

  // Squash the ellipse to a circle of radius 1.
  radii = arc.radii.vector()
  (from, to) = (@from.vector().over(radii), @to.vector().over(radii))
  half_chord = (to - from).scale(0.5)
  expect half_chord.length() < 1.000_001  // Or else a viewer would enlarge it.
  way = if arc.is_clockwise { 1.0 } else { -1.0 }
  to_center = max(1.0 / half_chord.length_squared() - 1.0, 0.0).sqrt() * way
  center = from + half_chord + half_chord.perpendicular().scale(to_center)
  (first, last) = (from - center, to - center)
  turn = first.cross(last).abs().atan2(first.dot(last)) * way
  List.filled_by(33, i => {
    angle = turn * F64(i) / 32.0
    (center + first.rotate(vec2(angle.cos(), angle.sin()))).times(radii)
  })
}

// Splits path data into commands. A further point after an M or an L is another L.
fn commands(path: Str) -> List<(Char, List<Mm>)> {
  var spaced = "", found = List<(Char, List<Mm>)>()
  for c in path.chars {
    spaced.add(if c is 'A'..='Z' | 'a'..='z' { " {c} " } else if c == ',' { " " } else { "{c}" })
  }

  for word in spaced.words() {
    if word[0].is_letter() {
      found.push((Char(word[0]), []))
      continue
    }

    if found.last() is some(('M' | 'L', [_, _])) { found.push(('L', [])) }
    found[found.size - 1].1.push(length(word))
  }

  found
}
