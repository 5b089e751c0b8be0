// Names a point of the sheet by where the card maker would find it in the open card.
import ./geometry { Mm, Plane, floor, show, wall }
import ./scenes { Block }

// The paper just below and to the right of a point on the sheet.
pub data Place { plane: Plane, x: Mm, y: Mm }

// Such as: the front of "hall"
pub fn Place.part(self, blocks: [Block]) -> Text {
  if @plane == wall { return "the wall" }
  if @plane == floor { return "the floor" }
  side = if @plane is :upright(_) { "front" } else { "top" }
  "the {side} of \"{@owner(blocks)}\""
}

// The name of the block that raises this paper, which can't be the wall or the floor.
pub fn Place.owner(self, blocks: [Block]) -> Text {
  if blocks.first_where(each => @is_on(each)) is some(block) { return block.name }

  // Any other raised paper is a roof, which carries on from the highest front below it.
  fronts = blocks.filter(each => each.left <= @x < each.right and @plane == :upright(each.depth))
  block = fronts.max_by(each => each.top) else panic("a roof is above a front")
  block.name
}

fn Place.is_on(self, block: Block) -> Bool {
  spot = @plane.spot(@y)
  block.left <= @x < block.right and match @plane {
    :upright(depth) => depth == block.depth and block.bottom < spot.up <= block.top
    :level(height) => height == block.top and spot.out < block.depth
  }
}

// Such as: x -5, 20 mm up
pub fn Place.position(self) -> Text {
  spot = @plane.spot(@y)
  match @plane {
    :upright(_) => "x {show(@x)}, {show(spot.up)} mm up"
    :level(_) => "x {show(@x)}, {show(spot.out)} mm out"
  }
}
