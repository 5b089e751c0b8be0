test "each key keeps its first thinnest measurement, if that's under the limit" {
  var found = Findings<Char, Int>(2)
  sizes: List<(Char, Mm)> = [('a', 2), ('b', 1.5), ('c', 1.9), ('b', 1), ('b', 1), ('c', 1.95)]
  for at, (key, size) in sizes { found.note(key, size, at) }
  expect found.thinnest.map((key, each) => (key, each.size, each.detail))
    == [('b', 1, 3), ('c', 1.9, 2)]
}
