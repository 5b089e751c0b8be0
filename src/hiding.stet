// Finds blocks that don't show, because deeper ones stand before them.
part proofs/hiding

import ./fit { fits, stands, stands_at }
import ./geometry { Mm }
import ./scenes { Block, Scene }
import ./strips { Strip, drapes, fill_the_sheet, follow_the_blocks }

// Each name comes once, in the scene's order, if any of its images is hidden.
pub fn hidden_blocks(scene: Scene, strips: [Strip]) -> List<Text> {
  proved require fill_the_sheet(strips, scene.card) and follow_the_blocks(strips, scene.blocks)
  proved require every block in scene.blocks {
    fits(block, scene.card) and stands(block, scene.blocks)
  }

  claim name_just_the_hidden(result, scene.blocks)

  var names = Set<Text>()
  for at, block in scene.blocks {
    invariant every done in scene.blocks[..at] {
      if is_hidden(done, scene.blocks) { names.has(done.name) }
    }

    invariant every name in names { has_hidden_image(name, scene.blocks) }

    proof top_edge_decides(block, scene, strips)
    if not strips.any(strip => shows_in(block, strip)) { names.add(block.name) }
  }

  names.keys()
}

// Deeper blocks hide a front from the floor up, so if any of it shows, then its top edge does.
fn shows_in(block: Block, strip: Strip) -> Bool {
  claim result == has_top_edge(strip, block)

  strip.left < block.right
    and block.left < strip.right
    and strip.profile.plane_at(block.depth - block.top) == :upright(block.depth)
}

spec fn has_top_edge(strip: Strip, block: Block) -> Bool {
  strip.left < block.right and block.left < strip.right and any face in strip.profile.faces {
    face.start <= block.depth - block.top < face.end and face.plane == :upright(block.depth)
  }
}

pub spec fn name_just_the_hidden(names: [Text], blocks: [Block]) -> Bool {
  (every block in blocks {
    if is_hidden(block, blocks) { names.has(block.name) }
  }) and every name in names { has_hidden_image(name, blocks) }
}

spec fn has_hidden_image(name: Str, blocks: [Block]) -> Bool {
  any block in blocks { block.name == name and is_hidden(block, blocks) }
}

// Whether every point of the block's front is behind the front of a deeper block.
spec fn is_hidden(block: Block, blocks: [Block]) -> Bool {
  every x: Mm, up: Mm {
    if has_in_front(block, x, up) { is_behind(blocks, x, up, block.depth) }
  }
}

spec fn is_behind(blocks: [Block], x: Mm, up: Mm, depth: Mm) -> Bool {
  any other in blocks { other.depth > depth and has_in_front(other, x, up) }
}

spec fn has_in_front(block: Block, x: Mm, up: Mm) -> Bool {
  block.left <= x < block.right and block.bottom < up <= block.top
}
