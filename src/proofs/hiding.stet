// Why the top edge of a block's front says whether all of that front is hidden.
part of hiding

proof fn top_edge_decides(block: Block, scene: Scene, strips: [Strip]) {
  require fill_the_sheet(strips, scene.card) and follow_the_blocks(strips, scene.blocks)
  require every each in scene.blocks { stands(each, scene.blocks) }
  require scene.blocks.has(block) and fits(block, scene.card)
  claim is_hidden(block, scene.blocks) == not any strip in strips { has_top_edge(strip, block) }

  prove every strip in strips {
    if has_top_edge(strip, block) { not is_hidden(block, scene.blocks) }
  } by {
    x = max(strip.left, block.left)
    prove drapes(strip.profile, scene.blocks, x)
    prove has_in_front(block, x, block.top)
      and not is_behind(scene.blocks, x, block.top, block.depth)
  }

  prove every x: Mm, up: Mm {
    if has_in_front(block, x, up) and not any strip in strips { has_top_edge(strip, block) } {
      is_behind(scene.blocks, x, up, block.depth)
    }
  } by {
    a_deeper_block_is_as_high(block, scene, strips, x)
    if scene.blocks.first_where(other => overtops(other, block, x)) is some(other) {
      is_solid_below(other, scene.blocks, x, up)
    }
  }
}

spec fn overtops(other: Block, block: Block, x: Mm) -> Bool {
  other.left <= x < other.right and other.depth > block.depth and other.top >= block.top
}

// Any other paper at the top edge lies on such a block, or it would pass through this one.
proof fn a_deeper_block_is_as_high(block: Block, scene: Scene, strips: [Strip], x: Mm) {
  require fill_the_sheet(strips, scene.card) and follow_the_blocks(strips, scene.blocks)
  require scene.blocks.has(block) and fits(block, scene.card) and block.left <= x < block.right
  require not any strip in strips { has_top_edge(strip, block) }
  claim any other in scene.blocks { overtops(other, block, x) }

  if strips.first_where(strip => strip.left <= x < strip.right) is some(strip) {
    prove drapes(strip.profile, scene.blocks, x) and not has_top_edge(strip, block)
    prove any face in strip.profile.faces { face.start <= block.depth - block.top < face.end }
  }
}

// A block stands on others that are at least as deep, all the way down to the floor.
proof fn is_solid_below(block: Block, blocks: [Block], x: Mm, up: Mm) {
  require blocks.has(block) and every each in blocks { stands(each, blocks) }
  require block.left <= x < block.right and 0 < up <= block.top
  claim any base in blocks { has_in_front(base, x, up) and base.depth >= block.depth }
  decreases block.bottom.units

  if up <= block.bottom {
    prove stands_at(block, blocks, x)
    base = blocks.first_where(
      each => has_in_front(each, x, block.bottom) and each.depth >= block.depth
    ) else return
    is_solid_below(base, blocks, x, up)
  }
}
