import ./helpers { design_of }

fn hidden(text: Str) -> List<Text> { design_of(text).hidden_blocks }

const nave = "block nave width 60 height 40 depth 25\n"

test "a block is hidden unless it's flush, or a sliver of its front shows" {
  (inside, showing) = each(
    ("width 20 height 15 depth 24.99", "width 20 height 15 depth 25"),
    ("width 60 height 40 depth 8", "width 60.02 height 40 depth 8"),
    ("width 60 height 40 depth 8", "width 60 height 40.01 depth 8"),
  )
  expect hidden("{nave}block porch {inside}") == ["porch"]
  expect design_of("{nave}block porch {showing}", "thinnest 0.01").hidden_blocks == []
}

test "several blocks may hide one, side by side or stacked" {
  link = "block link width 20 height 20 depth 8\n"
  expect hidden(link + "block wing x 10 width 20 height 20 depth 20 mirrored") == ["link"]
  expect hidden(link + "block wing x 11 width 20 height 20 depth 20 mirrored") == []
  expect hidden(
    link + "block base width 40 height 10 depth 30\nblock top on base width 30 height 10 depth 20"
  ) == ["link"]
}

test "blocks that are only flush with each other are still hidden, and are named once, in order" {
  pair = "block z x 5 width 20 height 9 depth 8 mirrored\nblock a width 20 height 9 depth 8\n"
  expect hidden(pair + nave) == ["z", "a"]
}

test "a block is hidden even if what stands on it shows" {
  expect hidden(
    nave + "block base width 20 height 30 depth 8\nblock tower on base width 20 height 30 depth 8"
  ) == ["base"]
}

test "a roof that stands before a block doesn't hide it" {
  expect hidden(
    nave + "roof on nave width 40 height 10 square\nblock attic width 20 height 45 depth 8"
  ) == []
}
