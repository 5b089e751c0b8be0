// Roofs in the preview. A top that has any is drawn twice: level with holes for them, and then
// upright with nothing but them.
part of preview

type Trim = whole | without_roofs | just_roofs(depth: Mm)

type Roofing { by_depth: Map<Mm, Skyline>, squares_by_depth: Map<Mm, Skyline> }

fn Roofing.of(roofs: [Roof]) -> Roofing {
  squares = roofs.filter(roof => not roof.has_cap())
  Roofing {
    by_depth: skylines.grouped(roofs, roof => roof.depth),
    squares_by_depth: skylines.grouped(squares, roof => roof.depth),
  }
}

// If a tile is a top with roofs, this is how far they stand from the wall.
fn Roofing.depth_of_roofs(self, tile: Tile) -> Mm? {
  depth = try tile.depth_of_top()
  skyline = try @by_depth.get(depth)
  if skyline.between(tile.left, tile.right).all(run => run.value == 0) { none } else { depth }
}

// Draws a top for the second time, stood up at its roofs' depth and trimmed to them.
fn draw_roofs(number: Int, top: Tile, blocks: [Block], depth: Mm) -> Html {
  Tile { face, left, right, .. } = top
  upright = Tile { face: Face { ..face, plane: :upright(depth) }, left, right }
  draw_tile(number, upright, blocks, [], :just_roofs(depth))
}

// The positions of the tiles, in the order to draw them. Unlike a face, a roof hides what's behind
// it in its own strips, so all of that has to come first, even if it begins farther right.
fn Roofing.order(self, tiles: [Tile]) -> Set<Size> {
  var order = Set<Size>(), visited = Set<Size>()
  for at, tile in tiles {
    if @depth_of_roofs(tile) is not none { add_all_behind(tiles, at, edit order, edit visited) }
    order.add(at)
  }

  order
}

fn add_all_behind(tiles: [Tile], at: Size, edit order: Set<Size>, edit visited: Set<Size>) {
  if not visited.add(at) { return }
  for farther in tiles[at].behind {
    add_all_behind(tiles, farther, edit order, edit visited)
    order.add(farther)
  }
}

// The areas to hide along a top's sides, where the holes of square roofs reach them.
fn Roofing.notches_in_top(self, tile: Tile) -> List<Text> {
  Tile { face, left, right, .. } = tile
  depth = tile.depth_of_top() else return []
  skyline = @squares_by_depth.get(depth) else return []
  [(left, skyline.height_at(left)), (right, skyline.height_before(right))]
    .filter(((_, top)) => top > 0)
    .map(((x, top)) => along_side(x, depth - top, face.end))
}

// The mask "holes" hides every roof, and so leaves their holes in the tops. It doesn't hide the
// windows. One more mask for each depth shows just its roofs. Their stroke is an overlap like a
// tile's, which also lets the whole width of their cuts show.
fn Roofing.masks(self, scene: Scene) -> List<Html> {
  if scene.roofs.is_empty() { return [] }
  (side, half) = (scene.card.side() + bleed, scene.card.height + bleed)
  var masks: List<Html> = [
    """
      <mask id="holes">
        <path fill="white" d="{svg.rectangle(-side, -half, side, half)}"/>
        <path fill="black" d="{svg.roofs_path(scene.roofs)} {open_sills(scene).join(" ")}"/>
      </mask>

      """,
  ]
  windows = scene.windows.group_by(window => window.depth)
  for depth, roofs in scene.roofs.group_by(roof => roof.depth) {
    skyline = @by_depth.get(depth) else panic("each depth with roofs has a skyline")
    notches = (windows.get(depth) else []).flat_map(window => open_edges(window, skyline))
    masks.push("""
      <mask id="roofs{depth.units}">
        <path fill="white" stroke="white" stroke-width="{show(overlap * 2)}" stroke-linejoin="round"
          d="{svg.roofs_path(roofs)}"/>
        <path fill="black" d="{notches.join(" ")}"/>
      </mask>

      """)
  }

  masks
}

// The areas to hide where a window reaches the side or the top of the roofs that it's in.
fn open_edges(window: Window, skyline: Skyline) -> List<Text> {
  Window { left, right, .. } = window
  var areas = skyline.between(left, right)
    .filter(run => run.value == window.top)
    .map(run => along_end(run.start, run.end, window.y(window.top)))
  sides = [
    (left, skyline.height_at(left), skyline.height_before(left)),
    (right, skyline.height_before(right), skyline.height_at(right)),
  ]

  for (x, inside, outside) in sides {
    if not (outside < window.top <= inside) { continue }
    top = if inside == window.top { window.top + notch } else { window.top }
    areas.push(along_side(x, window.y(top), window.y(max(window.bottom, outside))))
  }

  areas
}

// The areas to hide where a door opens onto the hole of a roof that reaches the back of its top.
fn open_sills(scene: Scene) -> List<Text> {
  by_back = skylines.grouped(scene.roofs, roof => roof.y(roof.top))
  var areas = List<Text>()
  for window in scene.windows {
    sill = window.y(window.bottom)
    skyline = by_back.get(sill) else continue
    for run in skyline.between(window.left, window.right) {
      if run.value > 0 { areas.push(along_end(run.start, run.end, sill)) }
    }
  }

  areas
}

// How far to hide on each side of an edge that has no paper. Other paper may be too near for
// `bleed`.
const notch: Mm = overlap * 2

fn along_side(x: Mm, start: Mm, end: Mm) -> Text { svg.rectangle(x - notch, start, x + notch, end) }

fn along_end(left: Mm, right: Mm, y: Mm) -> Text {
  svg.rectangle(left, y - notch, right, y + notch)
}
