import ./helpers { refusals }

const hall = "block hall width 60 height 40 depth 30\n"

fn crowded(block: Str) -> Text { Problem.crowded_cap(block).message() }

expect crowded("hall")
  == `a gable or dome on "hall" meets another roof, a cut or a fold, which leaves paper too thin`

test "a gable's or a dome's box can't meet another roof, a cut or a fold" {
  rest = each(
    "height 10 x 20",
    "height 10 x -20",
    "height 30",
    "height 10 x 10 mirrored",
    "height 10 x 5 mirrored",
    "height 10\nroof on hall x 12 width 4 height 3 square",
    "height 10\nroof on hall width 4 height 3 square",
    "height 10\nroof on hall width 20 height 10 square",
    "height 10\nroof on hall width 30 height 20 square",
    "height 10\nblock tower on hall width 6 height 9 depth 20",
    "height 10\nblock tower on hall x 13 width 6 height 9 depth 20",
    "height 10\nblock tower on hall x -13 width 6 height 9 depth 30",
  )
  expect refusals("{hall}roof on hall width 20 {each("gable", "dome")} {rest}") == [crowded("hall")]
}

test "both blocks are named when their gables meet" {
  annex = "block annex x 20 width 60 height 40 depth 30\nroof on annex width 10 height 5 x {each(-5, -20)}"
  expect refusals("{hall}roof on hall width 20 height 10\n{annex}")
    == [crowded("hall"), crowded("annex")]
}

test "a gable may reach the side of its block where a flush top carries on" {
  expect refusals(
    hall + "block wing x 35 width 10 height 40 depth 30 mirrored\nroof on hall width 60 height 10"
  ) == []
}
