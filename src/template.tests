import ./helpers { design_of }

test "one unit of the template is one millimeter" {
  picture = draw(design_of(""))
  expect picture.contains(`width="216mm" height="236mm"`)
  expect picture.contains(`viewBox="-108 -108 216 236"`)
}

test "fractions of a millimeter are drawn exactly" {
  expect draw(design_of("block hut width 25.45 height 30.1 depth 6.35"))
    .contains(`d="M-12.725,-23.75 L12.725,-23.75"`)
}

test "a title can't break the picture" {
  picture = draw(design_of("title Tom & <Jo>\u{1}\u{ffff}"))
  expect picture.contains("Tom &amp; &lt;Jo&gt;")
  expect not picture.contains("\u{1}") and not picture.contains("\u{ffff}")
}
