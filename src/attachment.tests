import ./helpers { hut, refusals }

test "a ring of windows leaves its middle hanging" {
  expect refusals(
    hut + """
      window on hut up 5 width 20 height 5 rows 2 gap 10
      window on hut up 5 width 5 height 20 across 2 gap 10
      """
  )
    == [
      `the front of "hut" is left hanging at x -5, 20 mm up: windows cut it off from both the wall and the floor`,
    ]
}

test "paper that's only held at its corners is hanging" {
  expect refusals(
    hut + """
      window on hut up 5 width 10 height 5 rows 2 gap 10
      window on hut up 10 width 5 height 10 across 2 gap 10
      """
  )
    == [
      `the front of "hut" is left hanging at x -5, 20 mm up: windows cut it off from both the wall and the floor`,
    ]
}

test "a window right across a front leaves both ends hanging" {
  expect refusals(hut + "window on hut up 10 width 40 height 5") == [
    `the top of "hut" is left hanging at x -20, 0 mm out: windows cut it off from the floor`,
    `the front of "hut" is left hanging at x -20, 30 mm up: windows cut it off from the floor`,
    `the front of "hut" is left hanging at x -20, 10 mm up: windows cut it off from the wall`,
  ]
}

test "a flush neighbor can hold such a front" {
  expect refusals(
    hut + """
      block annex x 25 width 10 height 25 depth 20
      window on hut up 10 width 40 height 5
      """
  ) == []
}

test "some of the spine has to be left" {
  expect refusals("block terrace width 200 height 10 depth 10")
    == ["the blocks cover the whole spine, so the card wouldn't open: leave room at a side"]
}

test "a chain is followed whatever the order of its links, and a ring doesn't hold itself" {
  links = [(1, 2), (0, 1), (3, 4), (4, 3)].map(((source, target)) => Link { source, target })
  expect chain_lengths(0, links, 5) == [0, 1, 2, none, none]
}

test "a roof right across a block leaves its top and its front hanging" {
  expect refusals(hut + "roof on hut width 40 height 5 square") == [
    `the top of "hut" is left hanging at x -20, 0 mm out: roofs cut it off from the floor`,
    `the front of "hut" is left hanging at x -20, 35 mm up: roofs cut it off from the wall`,
  ]
}

test "a flush neighbor can hold such a top" {
  annex = "block annex x 25 width 10 height 30 depth 20\n"
  expect refusals(hut + annex + "roof on hut width 40 height 5 square") == []
}

test "a roof doesn't hold the front that it's cut away from" {
  tower = "block tower on hut width 10 height 10 depth 12\n"
  expect refusals(hut + tower + "roof on hut width 10 height 8 square") == [
    `the top of "tower" is left hanging at x -5, 0 mm out: roofs cut it off from the floor`,
    `the front of "tower" is left hanging at x -5, 40 mm up: roofs cut it off from the floor`,
  ]
}
