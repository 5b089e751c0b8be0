// Finds blocks that don't show, because deeper ones stand before them.
import ./scenes { Block }
import ./strips { Strip }

// Each name comes once, in the scene's order, if any of its images is hidden.
pub fn hidden_blocks(blocks: [Block], strips: [Strip]) -> List<Text> {
  var names = Set<Text>()
  for block in blocks {
    if not strips.any(strip => shows_in(block, strip)) { names.add(block.name) }
  }

  names.keys()
}

// Deeper blocks hide a front from the floor up, so if any of it shows, then its top edge does.
fn shows_in(block: Block, strip: Strip) -> Bool {
  strip.left < block.right
    and block.left < strip.right
    and strip.profile.plane_at(block.depth - block.top) == :upright(block.depth)
}
