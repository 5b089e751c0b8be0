type Small = Int where 1 <= it <= 8

test "a skyline is as high as the highest roof at each x" (sizes: List<(Small, Small, Small)>) {
  roofs = sizes.map(((x, width, height)) => {
    (left, right, top) = (Mm.units(x), Mm.units(x + width), Mm.units(1000 + height))
    Roof { block: 0, shape: :square, left, right, bottom: 1, top, depth: 1 }
  })

  var skyline = Skyline()
  for roof in roofs { skyline.add(roof) }

  for at in 0..18 {
    x = Mm.units(at)
    highest: Mm =
      roofs.filter(roof => roof.left <= x < roof.right).map(roof => roof.top).max() else 0
    here = skyline.between(x - 0.003, x + 0.003).filter(run => run.start <= x < run.end)
    expect here.map(run => run.value) == [highest]
  }
}
