// Divides the sheet into strips that run from top to bottom, each with one side view.
part proofs/strips

import ./fit { has_bare_paper }
import ./geometry { Mm, floor, in_order, wall }
import ./profiles { Profile, Step, lies_on, passes_through }
import ./scenes { Block, Card, Roof }

pub data Strip { left: Mm, right: Mm, profile: Profile }

// Whether the strips lie side by side and fill the sheet, so that no paper is in two of them.
pub spec fn fill_the_sheet(strips: [Strip], card: Card) -> Bool {
  strips.size > 0
    and strips[0].left == -card.side()
    and strips[strips.size - 1].right == card.side()
    and (every i in 1..strips.size { strips[i - 1].right == strips[i].left })
    and every strip in strips {
      strip.left < strip.right and strip.profile.half == card.height
    }
}

// The claims use this too, so it has one of its own.
fn side_view(block: Block) -> Step {
  claim result.depth == block.depth and result.height == block.top

  Step { depth: block.depth, height: block.top }
}

// Whether the profile is the outside of the blocks that are just to the right of `x`.
pub spec fn drapes(profile: Profile, blocks: [Block], x: Mm) -> Bool {
  every face in profile.faces {
    (every block in blocks {
      if block.left <= x < block.right { not passes_through(face, side_view(block)) }
    })
      and (face.plane == wall or face.plane == floor or any block in blocks {
        block.left <= x < block.right and lies_on(face, side_view(block))
      })
  }
}

pub spec fn follow_the_blocks(strips: [Strip], blocks: [Block]) -> Bool {
  every strip in strips {
    every x: Mm {
      if strip.left <= x < strip.right { drapes(strip.profile, blocks, x) }
    }
  }
}

// Whether all of the paper in the roof's box is a top at the height of its foot, which folds down
// just at that foot.
pub spec fn have_a_top_for(strips: [Strip], roof: Roof) -> Bool {
  (back, foot) = (roof.depth - roof.top, roof.depth - roof.bottom)
  every strip in strips {
    every face in strip.profile.faces {
      if strip.left < roof.right
          and roof.left < strip.right
          and face.start < foot
          and back < face.end {
        face.plane == :level(roof.bottom) and face.end == foot
      }
    }
  }
}

pub fn divide(blocks: [Block], card: Card) -> List<Strip> {
  require card.side() > 0
  require every block in blocks { -card.side() <= block.left and block.right <= card.side() }
  claim fill_the_sheet(result, card)
  claim follow_the_blocks(result, blocks)

  edges = edges_of(blocks, card.side())
  List.filled_by(edges.size - 1, i => {
    Strip { left: edges[i], right: edges[i + 1], profile: profile_at(edges[i], blocks, card) }
  })
}

// The sides of the sheet and of every block, from left to right.
fn edges_of(blocks: [Block], side: Mm) -> List<Mm> {
  require side > 0
  require every block in blocks { -side <= block.left and block.right <= side }
  claim result.size >= 2 and result[0] == -side and result[result.size - 1] == side
  claim every j in 0..result.size {
    every i in 0..j { result[i] < result[j] }
  }

  claim every block in blocks { result.has(block.left) and result.has(block.right) }

  var edges: List<Mm> = [-side, side]
  for at, block in blocks {
    invariant every edge in edges { -side <= edge <= side }
    invariant every done in blocks[..at] { edges.has(done.left) and edges.has(done.right) }

    edges += [block.left, block.right]
  }

  in_order(edges)
}

fn profile_at(x: Mm, blocks: [Block], card: Card) -> Profile {
  claim result.half == card.height
  claim drapes(result, blocks, x)

  crossed = blocks.filter(block => block.left <= x < block.right)
  Profile.over(crossed.map(side_view), card.height)
}
