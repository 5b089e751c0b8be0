// Why a roof with no block in its way is cut from its own block's top.
part of strips

pub proof fn bare_paper_is_a_top(strips: [Strip], blocks: [Block], roof: Roof) {
  require follow_the_blocks(strips, blocks) and every strip in strips { strip.left < strip.right }
  require roof.sits_on(blocks) and has_bare_paper(roof, blocks)
  claim have_a_top_for(strips, roof)

  prove every strip in strips {
    if strip.left < roof.right and roof.left < strip.right {
      drapes(strip.profile, blocks, max(strip.left, roof.left))
    }
  }
}
