// A slow model of a card, built from cubes. It calls none of the program's code.
import math { pi }
import vectors { Vec2, vec2 }

// Here x runs from the card's left side. The width is odd, so that a card's middle is halfway
// across a cube, and the smallest cubes have sides with three decimal places.
pub const card_width = 21
pub const half = 20

pub data Cuboid { left: Int, right: Int, bottom: Int, top: Int, depth: Int }

// A window is the front of a cuboid. Its top `rise` rows are the box around its curve, and like the
// program, the model counts all of that box as a hole.
pub data Window { area: Cuboid, shape: Text, rise: Int }

// A roof is the front of a cuboid too, and the model counts all of that box as paper.
pub data Roof { area: Cuboid, shape: Text, rise: Int }

pub data Model {
  thinnest: Int,
  corner_radius: Int = 0,
  blocks: List<Cuboid> = [],
  windows: List<Window> = [],
  roofs: List<Roof> = [],
}

// A cube-sized square of the open card, placed by its top edge, or its back edge if it's level.
pub data Patch { x: Int, out: Int, up: Int, is_upright: Bool }

pub const first_patch = Patch { x: 0, out: 0, up: half, is_upright: true }
const last_patch = Patch { x: 0, out: half - 1, up: 0, is_upright: false }

pub fn Patch.beside(self, step: Int) -> Patch { Patch { ..self, x: @x + step } }

// The patch that follows this one down the sheet if `step` is 1, or comes before it if it's -1.
pub fn Patch.along(self, step: Int, is_upright: Bool) -> Patch {
  moves_down = if step > 0 { @is_upright } else { is_upright }
  if moves_down { return Patch { ..self, up: @up - step, is_upright } }
  Patch { ..self, out: @out + step, is_upright }
}

fn Model.is_solid(self, x: Int, out: Int, up: Int) -> Bool {
  out < 0
    or up < 0
    or @blocks.any(b => b.left <= x < b.right and b.bottom <= up < b.top and out < b.depth)
}

// Whether there's a cube before every part of a block's front.
pub fn Model.hides(self, block: Cuboid) -> Bool {
  block.front().all(patch => @is_solid(patch.x, patch.out, patch.up - 1))
}

// The fronts and tops of cubes that are open to the air.
pub fn Model.steps(self) -> Set<Patch> {
  var patches = Set<Patch>()
  for x in 0..card_width {
    for out in 0..half {
      for up in 0..half {
        if @is_solid(x, out, up) { continue }
        if @is_solid(x, out - 1, up) { patches.add(Patch { x, out, up: up + 1, is_upright: true }) }
        if @is_solid(x, out, up - 1) { patches.add(Patch { x, out, up, is_upright: false }) }
      }
    }
  }

  patches
}

// All of the sheet, once the roofs are stood up.
pub fn Model.surface(self) -> Set<Patch> {
  taken = Set.of(@roofs.flat_map(roof => roof.area.laid_back()))
  @steps().difference(taken).union(Set.of(@roofs.flat_map(roof => roof.area.front())))
}

// Where the front would be if it fell over backward.
fn Cuboid.laid_back(self) -> List<Patch> {
  @front().map(patch => Patch {
    x: patch.x,
    out: @depth - (patch.up - @bottom),
    up: @bottom,
    is_upright: false,
  })
}

fn Cuboid.front(self) -> List<Patch> {
  var patches = List<Patch>()
  for x in @left..@right {
    for up in @bottom..@top {
      patches.push(Patch { x, out: @depth, up: up + 1, is_upright: true })
    }
  }

  patches
}

fn Model.holes(self) -> Set<Patch> { Set.of(@windows.flat_map(window => window.area.front())) }

// Whether each curve, and the ring of patches around it, is on its own front and in no other
// window.
fn Model.curves_have_room(self) -> Bool {
  surface = @surface()
  for at, Window { area, shape, rise } in @windows {
    if shape == "square" { continue }
    bottom = area.top - rise - (if shape == "round" { 1 } else { 0 })
    around = Cuboid {
      ..area,
      left: area.left - 1,
      right: area.right + 1,
      bottom,
      top: area.top + 1,
    }

    others = Model { ..self, windows: @windows[..at] + @windows[at + 1..] }.holes()
    if around.front().any(patch => not surface.has(patch) or others.has(patch)) { return false }
  }

  true
}

fn Model.roofs_have_room(self) -> Bool {
  steps = @steps()
  for at, Roof { area, shape, .. } in @roofs {
    foot = Cuboid { ..area, bottom: area.bottom - 1, top: area.bottom }
    if area.top + area.depth > half { return false }
    if not steps.has_all(Set.of(area.laid_back() + foot.front())) { return false }
    if shape == "square" { continue }

    around = Cuboid { ..area, left: area.left - 1, right: area.right + 1, top: area.top + 1 }
    others = Set.of((@roofs[..at] + @roofs[at + 1..]).flat_map(other => other.area.laid_back()))
    if around.laid_back().any(patch => not steps.has(patch) or others.has(patch)) { return false }
  }

  true
}

// The point of a gable's slopes or a dome's half circle that's this far along, from 0 to 1.
fn Roof.edge_at(self, part: F64) -> Vec2<F64> {
  (x, up) = if @shape == "gable" {
    (part, 1.0 - (part * 2.0 - 1.0).abs())
  } else {
    ((1.0 - (part * pi).cos()) / 2.0, (part * pi).sin())
  }

  vec2(
    F64(@area.left) + x * F64(@area.right - @area.left),
    F64(@area.top) - (1.0 - up) * F64(@rise),
  )
}

// Whether a point is in the roof's true shape.
pub fn Roof.has(self, x: F64, up: F64) -> Bool {
  across = ((x * 2.0 - F64(@area.left + @area.right)) / F64(@area.right - @area.left)).abs()
  if across > 1.0 or up < F64(@area.bottom) { return false }
  drop = if @shape == "gable" { across } else { 1.0 - (1.0 - across * across).sqrt() }
  up <= F64(@area.top) - drop * F64(@rise)
}

// Whether a window is beyond the roof's edge, or too near it.
pub fn Roof.is_spoiled_by(self, window: Cuboid, thinnest: Int) -> Bool {
  if @shape == "square" or window.depth != @area.depth { return false }
  (low, high) =
    (vec2(F64(window.left), F64(window.bottom)), vec2(F64(window.right), F64(window.top)))
  is_in_box = Set.of(window.front()).has_any(Set.of(@area.front()))
  (is_in_box and not @has(high.x, high.y)) or @comes_near(low, high, thinnest)
}

// Whether a box is too near any of many points along the roof's edge.
fn Roof.comes_near(self, low: Vec2<F64>, high: Vec2<F64>, thinnest: Int) -> Bool {
  range(1001).any(i => {
    point = @edge_at(F64(i) / 1000.0)
    (point - point.max(low).min(high)).length() < F64(thinnest) - 0.000_000_001
  })
}

// Whether the front ends too soon below a gable's slopes, whatever it is that ends it.
fn Roof.hangs_by_threads(self, paper: Set<Patch>, thinnest: Int) -> Bool {
  @shape == "gable" and paper.any(patch => {
    foot = vec2(F64(patch.x), F64(patch.up - 1))
    patch.is_upright
      and patch.out == @area.depth
      and not paper.has(patch.in_plane(0, 1))
      and @comes_near(foot, foot + vec2(1.0, 0.0), thinnest)
  })
}

// Whether rounding takes away the point that's this far from the left side and from the spine.
pub fn Model.is_rounded_off(self, x: F64, along: F64) -> Bool {
  radius = F64(@corner_radius)
  center = vec2(x.clamp(radius, F64(card_width) - radius), min(along, F64(half) - radius))
  (vec2(x, along) - center).length() > radius + 0.000_000_001
}

// The four corners of a patch, as (x, out, up).
fn Patch.tips(self) -> List<(Int, Int, Int)> {
  end = @along(1, @is_upright)
  [@x, @x + 1].flat_map(x => [(x, @out, @up), (x, end.out, end.up)])
}

// Whether the building is inside the rounded card once it's closed, and the flat sheet has enough
// paper between the building and each of many points along the curves.
fn Model.corners_have_room(self) -> Bool {
  if @corner_radius == 0 { return true }
  for roof in @roofs {
    Cuboid { left, right, top, depth, .. } = roof.area
    edge = if roof.shape == "square" {
      [left, right].map(x => vec2(F64(x), F64(top)))
    } else {
      range(1001).map(i => roof.edge_at(F64(i) / 1000.0))
    }

    if edge.any(point => @is_rounded_off(point.x, point.y + F64(depth))) { return false }
  }

  raised = @steps().filter(patch => (if patch.is_upright { patch.out } else { patch.up }) > 0)
  tips = Set.of(raised.keys().flat_map(patch => patch.tips()))
  if tips.any(((x, out, up)) => @is_rounded_off(F64(x), F64(out + up))) { return false }

  radius = F64(@corner_radius)
  curve = range(101).map(i => {
    angle = F64(i) / 200.0 * pi
    vec2(radius * (1.0 - angle.cos()), F64(half) - radius * (1.0 - angle.sin()))
  })

  tips.all(((x, out, up)) => {
    on_sheet = vec2(F64(min(x, card_width - x)), F64((out - up).abs()))
    curve.all(point => (point - on_sheet).length() > F64(@thinnest) - 0.000_000_001)
  })
}

// This counts a patch as paper even if a rounded corner takes it.
pub fn Model.paper(self) -> Set<Patch> { @surface().difference(@holes()) }

pub fn Model.can_be_made(self) -> Bool {
  for block in @blocks {
    if block.top + block.depth > half or block.left < 0 or block.right > card_width { return false }
    for x in block.left..block.right {
      if not @is_solid(x, block.depth - 1, block.bottom - 1) { return false }
    }
  }

  if not @roofs_have_room() { return false }
  for roof in @roofs {
    if @windows.any(window => roof.is_spoiled_by(window.area, @thinnest)) { return false }
  }

  paper = @paper()
  @surface().has_all(@holes())
    and @curves_have_room()
    and @corners_have_room()
    and paper.any(patch => patch.out == 0 and patch.up == 0)
    and reached(paper, first_patch, 1) == paper
    and reached(paper, last_patch, -1) == paper
    and not has_short_fold(paper, @thinnest)
    and not has_thin_part(paper, @thinnest)
    and not @roofs.any(roof => roof.hangs_by_threads(paper, @thinnest))
}

// All the paper that's joined to `start`, crossing folds only in the direction of `step`.
fn reached(paper: Set<Patch>, start: Patch, step: Int) -> Set<Patch> {
  var seen = Set<Patch>(), waiting: List<Patch> = [start]
  while waiting.pop() is some(patch) {
    if seen.has(patch) or not paper.has(patch) { continue }
    seen.add(patch)
    for way in [1, -1] {
      waiting += [patch.beside(way), patch.along(way, patch.is_upright)]
    }

    waiting.push(patch.along(step, not patch.is_upright))
  }

  seen
}

fn has_short_fold(paper: Set<Patch>, thinnest: Int) -> Bool {
  folded = paper.filter(patch => paper.has(patch.along(1, not patch.is_upright)))
  folded.any(patch => {
    not folded.has(patch.beside(-1)) and range(thinnest).any(i => not folded.has(patch.beside(i)))
  })
}

// Whether two gaps in one plane have paper between them, but are nearer than the limit.
fn has_thin_part(paper: Set<Patch>, thinnest: Int) -> Bool {
  var gaps = Set<Patch>()
  for patch in paper {
    for way in [1, -1] {
      gaps.extend([patch.beside(way), patch.in_plane(0, way)].filter(next => not paper.has(next)))
    }
  }

  for gap in gaps {
    for across in -thinnest..=thinnest {
      for down in 0..=thinnest {
        squared = max(across.abs() - 1, 0).pow(2) + max(down - 1, 0).pow(2)
        is_near = 0 < squared < thinnest * thinnest and gaps.has(gap.in_plane(across, down))
        if is_near and is_all_paper_between(paper, gap, across, down) { return true }
      }
    }
  }

  false
}

// Whether a rectangle is all paper, but for the gaps at two opposite corners.
fn is_all_paper_between(paper: Set<Patch>, gap: Patch, across: Int, down: Int) -> Bool {
  missing = range(across.abs() + 1).sum(i => {
    range(down + 1).count(j => not paper.has(gap.in_plane(i * across.sign(), j)))
  })

  missing == 2
}

fn Patch.in_plane(self, across: Int, down: Int) -> Patch {
  @along(down, @is_upright).beside(across)
}

fn range(count: Int) -> List<Int> { List.filled_by(count, i => i) }
