// A scene, with everything in its final place.
import ./geometry { Mm }

pub type Length = Mm where it > 0

// The size of the closed card, which is half of the sheet, and the thinnest paper that survives.
// `corner_radius` rounds the sheet's four corners, and is 0 if they're square.
// A bare card's template has nothing around the sheet.
pub data Card {
  width: Length,
  height: Length,
  thinnest: Length,
  corner_radius: Mm = 0,
  is_bare: Bool = false,
} where 0 <= corner_radius and corner_radius * 2 <= width and corner_radius * 2 <= height

// How far each side of the card is from its center line.
pub fn Card.side(self) -> Mm {
  claim 0 <= @width - result * 2 <= 0.001

  @width.div(2, :down)
}

// A block reaches back to the wall. Mirrored copies share a name.
pub data Block { name: Text, left: Mm, right: Mm, bottom: Mm, top: Mm, depth: Length }
  where left < right and 0 <= bottom < top

// The side that's farther from the card's center line.
pub fn Block.outer_side(self) -> Mm {
  if -@left > @right { @left } else { @right }
}

// An upright rectangle of the open card, at `depth` from the wall.
pub data Rectangle { left: Mm, right: Mm, bottom: Mm, top: Mm, depth: Mm }

pub type WindowShape = square | arched | pointed | round

// A hole in the front of a block. `line` is the line of the scene that asked for it.
pub data Window {
  line: Int,
  shape: WindowShape,
  left: Mm,
  right: Mm,
  bottom: Mm,
  top: Mm,
  depth: Length,
} where left < right and 0 <= bottom < top

// The height at which the window's straight sides end, and its curve begins.
pub fn Window.spring(self) -> Mm {
  claim result == @top - @rise()

  width = @right - @left
  match @shape {
    :square => @top
    :arched => @top - width.div(2, :down)
    :pointed => @top - (width * 4).div(5, :down)
    :round => @bottom
  }
}

// An arch is half as high as it's wide, or four fifths if it's pointed. A round window is all
// curve.
pub spec fn Window.rise(self) -> Mm {
  match @shape {
    :square => 0
    :arched => Mm.units((@right.units - @left.units) / 2)
    :pointed => Mm.units((@right.units - @left.units) * 4 / 5)
    :round => @top - @bottom
  }
}

pub fn Window.box(self) -> Rectangle {
  Rectangle { left: @left, right: @right, bottom: @bottom, top: @top, depth: @depth }
}

pub fn Window.straight_box(self) -> Rectangle { Rectangle { ..@box(), top: @spring() } }

pub fn Window.curve_box(self) -> Rectangle { Rectangle { ..@box(), bottom: @spring() } }

// Where a height on the window's front is on the sheet.
pub fn Window.y(self, up: Mm) -> Mm { @depth - up }

pub type RoofShape = gable | dome | square

// A block's front, carried on upward from the fold at `bottom`, with paper from the block's top.
// `block` is a position in the scene's blocks.
pub data Roof {
  block: Size,
  shape: RoofShape,
  left: Mm,
  right: Mm,
  bottom: Mm,
  top: Mm,
  depth: Length,
} where left < right and 0 < bottom < top and (shape != :dome or right - left <= (top - bottom) * 2)

// The height at which the roof's straight sides end. Above it is the roof's cap, which is all of a
// gable, or a dome's half circle.
pub fn Roof.spring(self) -> Mm {
  claim result == @top - @rise()

  match @shape {
    :gable => @bottom
    :dome => @top - @half_width()
    :square => @top
  }
}

pub spec fn Roof.rise(self) -> Mm {
  match @shape {
    :gable => @top - @bottom
    :dome => Mm.units((@right.units - @left.units) / 2)
    :square => 0
  }
}

pub fn Roof.has_cap(self) -> Bool { @shape != :square }

pub fn Roof.half_width(self) -> Mm { (@right - @left).div(2, :down) }

pub fn Roof.box(self) -> Rectangle {
  Rectangle { left: @left, right: @right, bottom: @bottom, top: @top, depth: @depth }
}

pub fn Roof.cap_box(self) -> Rectangle { Rectangle { ..@box(), bottom: @spring() } }

// Where a height on the roof is on the sheet.
pub fn Roof.y(self, up: Mm) -> Mm { @depth - up }

// Whether the roof's foot is along the top of its block's front.
pub fn Roof.sits_on(self, blocks: [Block]) -> Bool {
  blocks.get(@block) is some(block)
    and block.left <= @left
    and @right <= block.right
    and @bottom == block.top
    and @depth == block.depth
}

// Mirrors and grids multiply, so a few lines could ask for more than fits in memory.
pub const most_blocks = 5_000
pub const most_windows = 1_000_000  // Roofs count toward this too.

pub data Scene {
  title: Text,
  card: Card,
  blocks: List<Block>,
  windows: List<Window>,
  roofs: List<Roof>,
}
  where blocks.size <= most_blocks
    and windows.size + roofs.size <= most_windows
    and every roof in roofs { roof.sits_on(blocks) }
