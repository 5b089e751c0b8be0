import random
import ./helpers { design_of }
import ./linkages { Linkage }
import ./summary

const manor = "block manor width 60 height 30 depth 30\n"

test "a block is braced by a base that's wider than it is" {
  planned = design_of(
    manor + """
      block tower on manor width 30 height 20 depth 20
      block spire on tower width 10 height 20 depth 10
      block porch width 20 height 10 depth 40
      """
  )
  expect planned.loose_blocks == []
}

test "steps of the same width are made, with a note that they're loose" {
  planned = design_of(manor + "block step width 60 height 10 depth 40")
  expect summary.describe(planned).last()
    == `Only their creases keep these square, so fold them firmly: "manor", "step"`
}

test "a front whose folds are all on one line is loose, since it can swing around them" {
  planned = design_of("""
    block shed x -15 width 10 height 20 depth 10
    block low x -5 width 10 height 20 depth 20
    block sign x 10 width 20 height 40 depth 20
    block back x 25 width 10 height 40 depth 10
    block porch x 25 width 30 height 20 depth 30
    window on low width 10 height 10
    window on sign x -5 width 10 height 10
    window on sign up 30 width 20 height 10
    """)
  expect planned.loose_blocks == ["sign"]
}

test "a front that hangs from two roofs is braced, and so is a step below it" {
  planned = design_of("""
    block hall x 5 width 10 height 40 depth 50
    block link x 15 width 10 height 40 depth 10
    block tower x 25 width 10 height 50 depth 10
    block step x 20 width 20 height 20 depth 40
    """)
  expect planned.loose_blocks == []
}

test "a panel that can move is never called braced" (seed: u64) {
  var rng = random.new(seed)
  for raised in 1..=8 {
    linkage = Linkage.random(raised, edit rng)
    for panel in find_braced(linkage.planes, linkage.hinges) {
      expect linkage.stays_in_plane(panel)
    }
  }
}

// Five panels can lock each other by their lengths alone, which the program doesn't look for.
test "with up to four raised panels, each one that can't move is called braced" (seed: u64) {
  var rng = random.new(seed)
  for raised in 1..=4 {
    linkage = Linkage.random(raised, edit rng)
    braced = find_braced(linkage.planes, linkage.hinges)
    for panel in 0..linkage.planes.size {
      expect braced.has(panel) or not linkage.stays_in_plane(panel)
    }
  }
}
