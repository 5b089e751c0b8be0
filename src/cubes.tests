// A slow model of a card, built from cubes. It calls none of the program's code.

// Here x runs from the card's left side. The width is odd, so that a card's middle is halfway
// across a cube, and the smallest cubes have sides with three decimal places.
pub const card_width = 21
pub const half = 20

pub data Cuboid { left: Int, right: Int, bottom: Int, top: Int, depth: Int }

// A window is the front of a cuboid.
pub data Model { thinnest: Int, blocks: List<Cuboid> = [], windows: List<Cuboid> = [] }

// A cube-sized square of the open card, placed by its top edge, or its back edge if it's level.
pub data Patch { x: Int, out: Int, up: Int, is_upright: Bool }

pub const first_patch = Patch { x: 0, out: 0, up: half, is_upright: true }
const last_patch = Patch { x: 0, out: half - 1, up: 0, is_upright: false }

pub fn Patch.beside(self, step: Int) -> Patch { Patch { ..self, x: @x + step } }

// The patch that follows this one down the sheet if `step` is 1, or comes before it if it's -1.
pub fn Patch.along(self, step: Int, is_upright: Bool) -> Patch {
  moves_down = if step > 0 { @is_upright } else { is_upright }
  if moves_down { return Patch { ..self, up: @up - step, is_upright } }
  Patch { ..self, out: @out + step, is_upright }
}

fn Model.is_solid(self, x: Int, out: Int, up: Int) -> Bool {
  out < 0
    or up < 0
    or @blocks.any(b => b.left <= x < b.right and b.bottom <= up < b.top and out < b.depth)
}

// The fronts and tops of cubes that are open to the air.
fn Model.surface(self) -> Set<Patch> {
  var patches = Set<Patch>()
  for x in 0..card_width {
    for out in 0..half {
      for up in 0..half {
        if @is_solid(x, out, up) { continue }
        if @is_solid(x, out - 1, up) { patches.add(Patch { x, out, up: up + 1, is_upright: true }) }
        if @is_solid(x, out, up - 1) { patches.add(Patch { x, out, up, is_upright: false }) }
      }
    }
  }

  patches
}

fn Model.holes(self) -> Set<Patch> {
  var patches = Set<Patch>()
  for window in @windows {
    for x in window.left..window.right {
      for up in window.bottom..window.top {
        patches.add(Patch { x, out: window.depth, up: up + 1, is_upright: true })
      }
    }
  }

  patches
}

pub fn Model.paper(self) -> Set<Patch> { @surface().difference(@holes()) }

// `thinnest` is 1, which any whole patch meets, or 2.
pub fn Model.can_be_made(self) -> Bool {
  for block in @blocks {
    if block.top + block.depth > half or block.left < 0 or block.right > card_width { return false }
    for x in block.left..block.right {
      if not @is_solid(x, block.depth - 1, block.bottom - 1) { return false }
    }
  }

  paper = @paper()
  @surface().has_all(@holes())
    and paper.any(patch => patch.out == 0 and patch.up == 0)
    and reached(paper, first_patch, 1) == paper
    and reached(paper, last_patch, -1) == paper
    and (@thinnest == 1 or not paper.any(patch => is_thin(paper, patch)))
}

// All the paper that's joined to `start`, crossing folds only in the direction of `step`.
fn reached(paper: Set<Patch>, start: Patch, step: Int) -> Set<Patch> {
  var seen = Set<Patch>(), waiting: List<Patch> = [start]
  while waiting.pop() is some(patch) {
    if seen.has(patch) or not paper.has(patch) { continue }
    seen.add(patch)
    for way in [1, -1] {
      waiting += [patch.beside(way), patch.along(way, patch.is_upright)]
    }

    waiting.push(patch.along(step, not patch.is_upright))
  }

  seen
}

// Whether a tear along one edge or one diagonal of this patch would go right across the paper.
fn is_thin(paper: Set<Patch>, patch: Patch) -> Bool {
  ways = [1, -1]
  for way in ways {
    below = patch.along(1, way > 0)
    if paper.has(below)
        and not ways.any(w => paper.has(patch.beside(w)) and paper.has(below.beside(w))) {
      return true
    }
  }

  // A neck has paper at both ends of one diagonal, and at neither end of the other.
  ends =
    ways.map(way => ways.count(w => paper.has(patch.along(w, patch.is_upright).beside(w * way))))
  if ends.has(2) and ends.has(0) { return true }

  paper.has(patch.beside(1)) and not ways.any(way => {
    next = patch.along(way, patch.is_upright)
    paper.has(next) and paper.has(next.beside(1))
  })
}
