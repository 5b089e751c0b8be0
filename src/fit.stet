// Checks that each block fits in the closed card and has something to stand on, that each roof
// fits too and has paper to be cut from, and that each window is in view.
import ./geometry { Mm }
import ./problems { Problem }
import ./scenes { Block, Card, Roof, Scene, Window }

// In the closed card, a block's front and top lie end to end, reaching away from the spine.
pub spec fn fits(block: Block, card: Card) -> Bool {
  block.top + block.depth <= card.height
    and -card.side() <= block.left
    and block.right <= card.side()
}

pub spec fn says_it_sticks_out(problem: Problem, block: Block) -> Bool {
  problem is :sticks_out(name, _) | :off_the_side(name, _) and name == block.name
}

pub fn misfit(block: Block, card: Card) -> Problem? {
  claim (result is none) == fits(block, card)
  claim if result is some(problem) { says_it_sticks_out(problem, block) }

  past_the_end = block.top + block.depth - card.height
  past_the_side = max(-block.left, block.right) - card.side()
  if past_the_end > 0 { return :sticks_out(block.name, past_the_end) }
  if past_the_side > 0 { return :off_the_side(block.name, past_the_side) }
  none
}

// Whether, at `x`, the foot of the block's front is on the floor, or on or inside another block.
pub spec fn stands_at(block: Block, blocks: [Block], x: Mm) -> Bool {
  block.bottom == 0 or any base in blocks {
    base.left <= x < base.right
      and base.bottom < block.bottom <= base.top
      and base.depth >= block.depth
  }
}

// The leftmost x at which a block has nothing to stand on. Blocks that touch can share its weight.
pub fn first_overhang(block: Block, blocks: [Block]) -> Mm? {
  claim if result is some(x) {
    block.left <= x < block.right and not stands_at(block, blocks, x)
  }

  claim if result is none {
    every x: Mm {
      if block.left <= x < block.right { stands_at(block, blocks, x) }
    }
  }

  if block.bottom == 0 { return none }
  bases =
    blocks.filter(base => base.bottom < block.bottom <= base.top and base.depth >= block.depth)
  var held_to = block.left
  while held_to < block.right {
    base = bases.first_where(each => each.left <= held_to < each.right) else return held_to
    held_to = base.right
  }

  none
}

pub fn block_problems(blocks: [Block], card: Card) -> List<Problem> {
  claim every block in blocks {
    fits(block, card) or any problem in result { says_it_sticks_out(problem, block) }
  }

  claim if result.is_empty() {
    every block in blocks { stands(block, blocks) }
  }

  claim if blocks.all(block => fits(block, card) and stands(block, blocks)) { result.is_empty() }

  var found = List<Problem>()
  for block in blocks {
    if misfit(block, card) is some(problem) { found.push(problem) }
    if first_overhang(block, blocks) is some(x) { found.push(:overhangs(block.name, x)) }
  }

  found
}

pub spec fn stands(block: Block, blocks: [Block]) -> Bool {
  every x: Mm {
    if block.left <= x < block.right { stands_at(block, blocks, x) }
  }
}

// In the closed card, a roof lies beyond its front, reaching away from the spine.
pub spec fn roof_fits(roof: Roof, card: Card) -> Bool { roof.top + roof.depth <= card.height }

pub spec fn says_roof_sticks_out(problem: Problem, roof: Roof, scene: Scene) -> Bool {
  problem is :roof_sticks_out(name, excess)
    and scene.blocks.get(roof.block) is some(block)
    and name == block.name
    and excess == roof.top + roof.depth - scene.card.height
}

// Whether the roof's box lies between the wall and its fold, and every block that shares an x with
// it is lower, is behind the box, or has a top that's flush with it and ends no farther out.
pub spec fn has_bare_paper(roof: Roof, blocks: [Block]) -> Bool {
  height = roof.top - roof.bottom
  height <= roof.depth and every block in blocks {
    block.right <= roof.left
      or roof.right <= block.left
      or block.top < roof.bottom
      or block.depth + height <= roof.depth
      or (block.top == roof.bottom and block.depth <= roof.depth)
  }
}

// Whether a block stands on the paper that the roof is cut from, or hides the front at its foot.
fn is_in_the_way(block: Block, roof: Roof) -> Bool {
  back = roof.depth - (roof.top - roof.bottom)
  max(block.left, roof.left) < min(block.right, roof.right)
    and ((block.top > roof.bottom and block.depth > back)
      or (block.top == roof.bottom and block.depth > roof.depth))
}

pub fn roof_problems(scene: Scene) -> List<Problem> {
  claim every roof in scene.roofs {
    roof_fits(roof, scene.card)
      or any problem in result { says_roof_sticks_out(problem, roof, scene) }
  }

  claim result.is_empty() == every roof in scene.roofs {
    roof_fits(roof, scene.card) and has_bare_paper(roof, scene.blocks)
  }

  var found = Set<Problem>()  // All the roofs in a row often have the same problem.
  for at, roof in scene.roofs {
    invariant every done in scene.roofs[..at] {
      roof_fits(done, scene.card)
        or any problem in found { says_roof_sticks_out(problem, done, scene) }
    }

    invariant found.is_empty() == every done in scene.roofs[..at] {
      roof_fits(done, scene.card) and has_bare_paper(done, scene.blocks)
    }

    name = scene.blocks[roof.block].name
    excess = roof.top + roof.depth - scene.card.height
    lack = roof.top - roof.bottom - roof.depth
    if excess > 0 { found.add(:roof_sticks_out(name, excess)) }
    if lack > 0 { found.add(:too_shallow(name, lack)) }
    if scene.blocks.first_where(each => is_in_the_way(each, roof)) is some(other) {
      found.add(:covers_roof(name, other.name))
    }
  }

  found.keys()
}

// The paper behind a block is used for that block's own top and front, so it can't have a window.
pub fn window_problems(windows: [Window], blocks: [Block]) -> List<Problem> {
  windows.filter_map(window => {
    block = try blocks.first_where(each => hides(each, window))
    Problem.hides_window(block.name, window.line)
  })
}

fn hides(block: Block, window: Window) -> Bool {
  block.depth > window.depth
    and max(block.left, window.left) < min(block.right, window.right)
    and max(block.bottom, window.bottom) < min(block.top, window.top)
}
