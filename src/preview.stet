// Draws the card standing open, from above and to the right. Each face is the template's own
// drawing, trimmed to that face and turned into its plane.
part preview_roofs

import markup
import vectors { Vec2, vec2 }
import ./design { Design }
import ./geometry { Mm, Plane, floor, show, wall }
import ./profiles { Face }
import ./scenes { Block, Card, Roof, Scene, Window }
import ./skylines { Skyline }
import ./strips { Strip }
import ./svg

// Where a millimeter in each direction of the open card goes in the picture.
const rightward: Vec2<F64> = vec2(0.94, 0.128)
const outward: Vec2<F64> = vec2(-0.342, 0.352)
const upward: Vec2<F64> = vec2(0.0, -0.927)

// Faces overlap by this much, so that the background doesn't show through their seams.
const overlap: Mm = 0.15

// A mask reaches this far past a face, or a viewer would leave a hairline along its edge.
const bleed: Mm = 2

fn project(plane: Plane, x: Mm, y: Mm) -> Vec2<F64> {
  spot = plane.spot(y)
  rightward.scale(F64(x)) + outward.scale(F64(spot.out)) + upward.scale(F64(spot.up))
}

fn pair(point: Vec2<F64>) -> Text { "{point.x.to_fixed(3)} {point.y.to_fixed(3)}" }

// The transform that takes the sheet's coordinates to the picture's.
fn matrix(plane: Plane) -> Text {
  origin = project(plane, 0, 0)
  "matrix({pair(rightward)} {pair(project(plane, 0, 1) - origin)} {pair(origin)})"
}

// The picture's top left corner and its size.
fn frame(card: Card) -> (Vec2<F64>, Vec2<F64>) {
  (side, half) = (card.side(), card.height)
  low = project(wall, -side, -half).min(project(floor, -side, half))
  high = project(wall, side, -half).max(project(floor, side, half))
  margin = vec2(0.05, 0.05).scale((high - low).max_abs_component())
  (low - margin, high - low + margin.scale(2.0))
}

// A face, across all of the neighboring strips that share it. `behind` has the positions of the
// tiles that are just above it on the sheet, from left to right.
data Tile { face: Face, left: Mm, right: Mm, behind: List<Size> = [] }

// If the tile is level, this is how far its front edge is from the wall.
fn Tile.depth_of_top(self) -> Mm? {
  :level(height) = @face.plane else return none
  height + @face.end
}

// Lists the tiles from the farthest to the nearest, which is from left to right. No face hides
// another in its own strip, so a tile can be drawn with the first strip that has it.
fn tiles_of(strips: [Strip]) -> List<Tile> {
  var tiles = List<Tile>(), latest = Map<Face, Size>()
  for strip in strips {
    var previous: Size? = none
    for face in strip.profile.faces {
      edit at = latest.get_or_insert(face, tiles.size)
      if at < tiles.size and tiles[at].right == strip.left {
        tiles[at].right = strip.right
      } else {
        at = tiles.size
        tiles.push(Tile { face, left: strip.left, right: strip.right })
      }

      if previous is some(above) and tiles[at].behind.last() != above {
        tiles[at].behind.push(above)
      }

      previous = at
    }
  }

  tiles
}

pub fn draw(planned: Design) -> Text {
  roofing = Roofing.of(planned.scene.roofs)
  faces = draw_faces(planned, roofing)
  page(planned, roofing.masks(planned.scene), faces).xml()
}

// Draws each tile, and then any roofs that rise from it, from the farthest to the nearest.
fn draw_faces(planned: Design, roofing: Roofing) -> List<Html> {
  Scene { blocks, windows, roofs, .. } = planned.scene
  window_sides = WindowSides.of(windows)
  trim: Trim = if roofs.is_empty() { :whole } else { :without_roofs }
  tiles = tiles_of(planned.strips)
  var faces = List<Html>()
  for at in roofing.order(tiles) {
    tile = tiles[at]
    notches = window_sides.notches_in_front(tile) + roofing.notches_in_top(tile)
    faces.push(draw_tile(faces.size, tile, blocks, notches, trim))
    if roofing.depth_of_roofs(tile) is some(depth) {
      faces.push(draw_roofs(faces.size, tile, blocks, depth))
    }
  }

  faces
}

// Puts the faces before the background, along with the masks and the lines that they all refer to.
fn page(planned: Design, roof_masks: List<Html>, faces: List<Html>) -> Html {
  Scene { title, card, windows, .. } = planned.scene
  (top_left, size) = frame(card)
  folds = "{svg.lines_path(planned, :inward)} {svg.lines_path(planned, :outward)}"
  """
    <svg xmlns="http://www.w3.org/2000/svg" viewBox="{pair(top_left)} {pair(size)}"
      style="background: #131f36">
    <title>{title}: the card standing open</title>
    <defs>
    <radialGradient id="room" r="0.75">
      <stop offset="0" stop-color="#33527d"/><stop offset="1" stop-color="#131f36"/>
    </radialGradient>
    <mask id="paper">
      <path fill="white" d="{svg.sheet_path(card)}"/>
      <path fill="black" d="{svg.windows_path(windows)}"/>
    </mask>
    {roof_masks}<g id="lines" fill="none" stroke-width="0.16">
      <path stroke="#a3957a" d="{folds}"/>
      <path stroke="#7d725e" d="{svg.lines_path(planned, :cut)}"/>
    </g>
    </defs>
    <rect transform="translate({pair(top_left)}) scale({pair(size)})" width="1" height="1"
      fill="url(#room)"/>
    {faces}</svg>

    """
}

table paper_color(plane: Plane) -> Str {
  :upright(0) => "#ddd2bb"
  :upright(_) => "#f6ecd6"
  :level(0)   => "#ebe3d1"
  :level(_)   => "#fffdf6"
}

// The windows in each front, by the x of their left sides and of their right sides.
type WindowSides {
  by_left: Map<(Plane, Mm), List<Window>>,
  by_right: Map<(Plane, Mm), List<Window>>,
}

fn WindowSides.of(windows: [Window]) -> WindowSides {
  WindowSides {
    by_left: windows.group_by(window => (Plane.upright(window.depth), window.left)),
    by_right: windows.group_by(window => (Plane.upright(window.depth), window.right)),
  }
}

// The areas to hide along a front's sides, where windows reach them. Otherwise the tile's overlap
// and its neighbor's cut would be drawn across them like a frame. Each reaches `bleed` past the
// tile, and only `overlap` into it.
fn WindowSides.notches_in_front(self, tile: Tile) -> List<Text> {
  Tile { face, left, right, .. } = tile
  along_windows(@by_left.get((face.plane, left)) else [], left - bleed, left + overlap)
    + along_windows(@by_right.get((face.plane, right)) else [], right - overlap, right + bleed)
}

// A band from `left` to `right` for each window, which is as tall as its straight sides.
fn along_windows(windows: [Window], left: Mm, right: Mm) -> List<Text> {
  windows.map(each => svg.rectangle(left, each.y(each.spring()), right, each.y(each.bottom)))
}

// `number` keeps this drawing's ids apart from the others'.
fn draw_tile(number: Int, tile: Tile, blocks: [Block], notches: [Text], trim: Trim) -> Html {
  Tile { face, left, right, .. } = tile
  area = svg.rectangle(left - overlap, face.start - overlap, right + overlap, face.end + overlap)
  shadows = blocks.filter_map(block => shadow(block, tile)).join(" ")
  var drawing: Html = """
    <g mask="url(#paper)">
      <path fill="{paper_color(face.plane)}" d="{area}"/>
      <path fill="#3b3350" opacity="0.25" d="{shadows}"/>
    </g>
    <use href="#lines"/>
    """
  if not notches.is_empty() {
    drawing = """
      <mask id="notches{number}">
        <path fill="white" d="{area}"/><path fill="black" d="{notches.join(" ")}"/>
      </mask>
      <g mask="url(#notches{number})">{drawing}</g>
      """
  }

  match trim {
    :whole => {}
    // The mask "holes" hides only the roofs. It's the mask "paper" that hides the windows.
    :without_roofs => drawing = "<g mask=\"url(#holes)\">{drawing}</g>"
    :just_roofs(depth) => drawing = "<g mask=\"url(#roofs{depth.units})\">{drawing}</g>"
  }

  """
    <clipPath id="face{number}"><path d="{area}"/></clipPath>
    <g transform="{matrix(face.plane)}" clip-path="url(#face{number})">
    {drawing}
    </g>

    """
}

// The shadow that a block would cast on a tile to its right, if it were solid. The light comes from
// the upper left, and falls as steeply on the floor as on the wall.
fn shadow(block: Block, tile: Tile) -> Text? {
  // `lift` is how far the block stands off the plane. Its side meets the plane from `root` to
  // `tip`.
  (lift, root, tip) = match tile.face.plane {
    :upright(depth) => (block.depth - depth, depth, depth - block.top)
    :level(height) => (block.top - height, -height, block.depth - height)
  }

  near = block.right
  far = near + (lift * 2).div(5, :down)
  reaches_tile =
    near <= tile.left < far and tile.face.start < max(root, tip) and tile.face.end > min(root, tip)
  if not reaches_tile { return none }
  svg.polygon([(near, root), (near, tip), (far, block.depth - block.top), (far, root)])
}
