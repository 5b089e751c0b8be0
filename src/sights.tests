// What can be seen at one point of the preview, worked out in two ways: by painting the picture as
// a viewer would, and by following a line of sight into the model.
import vectors { Vec2, Vec3, vec2, vec3 }
import ./cubes { Model, Patch }
import ./pictures { Element, elements, lengths }

// A filled path, as the corners of each of its figures.
data Area { figures: List<List<Vec2<F64>>>, fill: Text }

fn Area.of(path: Element) -> Area {
  figures = path.figures().map(figure => figure.flat_map(part => part.points()))
  Area { figures, fill: path.get("fill") }
}

// SVG fills whatever the outline winds around.
fn Area.has(self, point: Vec2<F64>) -> Bool {
  var turns = 0
  for corners in @figures {
    for at, from in corners {
      to = corners[(at + 1) % corners.size]
      side = (to - from).cross(point - from)
      if from.y <= point.y < to.y and side > 0.0 { turns += 1 }
      if to.y <= point.y < from.y and side < 0.0 { turns -= 1 }
    }
  }

  turns != 0
}

// A coat of paint. It only sticks inside each of its clips, and where each of its masks is white.
data Coat { matrix: List<F64>, area: Area, clips: List<List<Area>>, masks: List<List<Area>> }

pub type Painting { coats: List<Coat> }

pub fn Painting.of(picture: Str) -> Painting {
  drawn = elements(picture)
  painted = drawn.filter(each => {
    (each.tag.name == "use" or (each.tag.name == "path" and each.shows("fill")))
      and not each.parents.any(tag => tag.name is "defs" | "clippath")
  })

  coats = painted.map(path => {
    [transform] = path.all_of("transform") else panic("a face is turned once")
    Coat {
      matrix: lengths(transform).map(number => F64(number)),
      area: if path.tag.name == "use" { ink(drawn, path.get("href")) } else { Area.of(path) },
      clips: path.all_of("clip-path").map(link => linked(drawn, link)),
      masks: path.all_of("mask").map(link => linked(drawn, link)),
    }
  })

  Painting { coats }
}

fn linked(drawn: [Element], link: Str) -> List<Area> {
  id = link.trim_prefix("url(#").trim_suffix(")")
  drawn.filter(each => each.is_in(id)).map(Area.of)
}

// What the straight lines of a group cover. They all run rightward or downward.
fn ink(drawn: [Element], link: Str) -> Area {
  var figures = List<List<Vec2<F64>>>()
  for path in drawn.filter(each => each.is_in(link.trim_prefix("#"))) {
    width = path.all_of("stroke-width").last() else panic("a line has a width")
    half = F64(pictures.length(width)) / 2.0
    for line in path.figures().join([]).filter(part => part.arc is none) {
      (from, to) = (line.from.vector(), line.to.vector())
      side = if line.from.x == line.to.x { vec2(-half, 0.0) } else { vec2(0.0, half) }
      figures.push([from - side, to - side, to + side, from + side])
    }
  }

  Area { figures, fill: "" }
}

// The point of the sheet that's painted last at this point of the picture.
pub fn Painting.shows(self, point: Vec2<F64>) -> Vec2<F64>? {
  for _, coat in reverse @coats {
    [a, b, c, d, e, f] = coat.matrix else panic("a matrix has six numbers")
    (x_axis, y_axis, offset) = (vec2(a, b), vec2(c, d), point - vec2(e, f))
    on_sheet = vec2(offset.cross(y_axis), x_axis.cross(offset)).scale(1.0 / x_axis.cross(y_axis))
    if coat.clips.all(clip => clip.any(area => area.has(on_sheet)))
        and coat.area.has(on_sheet)
        and coat.masks.all(mask => mask.last_where(area => area.has(on_sheet))?.fill == "white") {
      return on_sheet
    }
  }

  none
}

// Points of the open card are in cubes, as (x, out, up). A sight is unclear if it grazes an edge.
pub type Sight = paper(Vec3<F64>) | background | unclear

// The nearest paper on the line that runs through `point` and toward the viewer. `surface` has each
// roof's box both upright and level.
pub fn look(model: Model, surface: Set<Patch>, point: Vec3<F64>, toward: Vec3<F64>) -> Sight {
  var crossings = List<(Vec3<F64>, Bool)>()
  for level in 0..=cubes.half {
    crossings.push((point + toward.scale((F64(level) - point.y) / toward.y), true))
    crossings.push((point + toward.scale((F64(level) - point.z) / toward.z), false))
  }

  for (spot, is_upright) in crossings.sorted_by(((spot, _)) => -spot.y) {
    near = [(-0.01, -0.01), (-0.01, 0.01), (0.01, -0.01), (0.01, 0.01)].map(
      ((x, along)) => patch_at(spot + vec3(x, along, along), is_upright)
    )
    if not near.any(patch => surface.has(patch)) { continue }
    if near.any(patch => patch != near[0]) { return :unclear }

    rounded_off = [-0.01, 0.01].flat_map(x => {
      [-0.01, 0.01].map(along => model.is_rounded_off(spot.x + x, (spot.y - spot.z).abs() + along))
    })

    if model.corner_radius > 0 and rounded_off.has(true) {
      if rounded_off.has(false) { return :unclear }
      continue
    }

    // A roof's own shape stands upright, and the rest of its box stays level.
    in_roof = [(-0.03, 0.0), (0.03, 0.0), (0.0, -0.03), (0.0, 0.03)].map(
      ((x, up)) => is_in_roof(model, spot, is_upright, vec2(x, up))
    )
    if in_roof.any(answer => answer != in_roof[0]) { return :unclear }
    if in_roof[0] == (not is_upright) { continue }
    if not is_upright { return :paper(spot) }
    sight = look_at_front(model, spot)
    if sight is not :background { return sight }
  }

  :background
}

// Whether a spot is part of a roof, after a nudge. It's none if the spot is in no roof's box.
fn is_in_roof(model: Model, spot: Vec3<F64>, is_upright: Bool, nudge: Vec2<F64>) -> Bool? {
  for roof in model.roofs {
    cubes.Cuboid { left, right, bottom, top, depth } = roof.area
    up = spot.z + F64(depth) - spot.y
    is_in_plane = if is_upright { depth == whole(spot.y) } else { bottom == whole(spot.z) }
    if is_in_plane and F64(left) < spot.x < F64(right) and F64(bottom) < up < F64(top) {
      return roof.has(spot.x + nudge.x, up + nudge.y)
    }
  }

  none
}

fn patch_at(spot: Vec3<F64>, is_upright: Bool) -> Patch {
  (out, up) = if is_upright { (spot.y, spot.z.ceil()) } else { (spot.y.floor(), spot.z) }
  Patch { x: whole(spot.x.floor()), out: whole(out), up: whole(up), is_upright }
}

fn look_at_front(model: Model, spot: Vec3<F64>) -> Sight {
  for cubes.Window { area, shape, rise } in model.windows {
    is_within = area.depth == whole(spot.y)
      and F64(area.left) < spot.x < F64(area.right)
      and F64(area.bottom) < spot.z < F64(area.top)
    if not is_within { continue }
    spring = F64(area.top - rise)
    if spot.z < spring { return :background }

    // Every curve lies between the diamond and the ellipse that fit its box.
    height = (spot.z - spring) / F64(rise)
    from_middle = vec2(
      (spot.x * 2.0 - F64(area.left + area.right)) / F64(area.right - area.left),
      if shape == "round" { height * 2.0 - 1.0 } else { height },
    )
    if from_middle.x.abs() + from_middle.y.abs() < 0.99 { return :background }
    if from_middle.length() < 1.01 { return :unclear }
  }

  :paper(spot)
}

fn whole(number: F64) -> Int { number.round().to_int() else panic("the card is small") }
