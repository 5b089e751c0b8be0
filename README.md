# Pop-up card templates

Describe a building as blocks, roofs and windows, and get the cuts and folds that make it rise out of
one folded sheet, with no glue.

    stet build
    tmp/main examples/town-hall.card tmp/town-hall

That saves `template.svg`, to print at 100% and cut, and `preview.svg`, the card standing open.
Leave out the folder to only check the scene. The exit code is 1 if the card can't be made, 2 for a
mistake in the scene or the command line, and 3 if a file can't be read or saved.

## Scenes

One half of the open card is the floor, and the other is the wall. Lengths are in millimeters, and a
`#` begins a comment, except on the `title` line, where it's an ordinary character.

    title Chapel
    card width 120 height 100   # closed, so the sheet is 120 x 200

    block nave width 50 height 40 depth 25
    block aisle x 35 width 20 height 22 depth 25 mirrored
    block tower on nave width 18 height 35 depth 14

    window on nave width 14 height 24 pointed
    window on aisle up 6 width 4 height 10 across 2 gap 3 arched
    window on tower up 20 width 10 height 10 round

| Setting | For | Meaning |
|-|-|-|
| `width`, `height` | all | Its size. |
| `thinnest` | card | The thinnest paper that survives. It's 2 unless you say. |
| `corners` | card | The radius of the sheet's four corners. They're square unless you say. |
| `bare` | card | Makes the template's page exactly the sheet, with no margin, title or key. |
| `depth` | block | How far its front is from the wall. |
| `on` | block, roof, window | The earlier block that it stands on, or whose front it's cut in. |
| `x` | block, roof, window | How far its middle is to the right of that block's, or of the card's. |
| `mirrored` | block, roof, window | Adds a mirror image at `-x`, with everything that's on it. |
| `up` | window | How far it is above the foot of its block. Leave it out for a door. |
| `across`, `gap` | roof, window | Repeats it in a row, with this much paper between. |
| `rows` | window | Repeats that row upward, with the same gap. |
| `square`, `arched`, `pointed`, `round` | window | Its shape. It's square unless you say. |
| `gable`, `dome`, `square` | roof | Its shape. It's a gable unless you say. |

Blocks that touch or overlap are merged. A card is refused if a block sticks out or overhangs, if a
window is hidden or cuts a piece loose, or if any paper is too thin. With `height 50` for the tower:

    popup: block "tower" would stick 4 mm out of the closed card: make it lower or shallower

A block is hidden if its whole front is behind one or more deeper blocks, as when a porch's `depth` is
counted from the nave's front. The card is still made, and the report names the block, even if only one
of its mirror images is hidden:

    Hidden inside other blocks: "porch"

## The template's page

The page is the sheet with a title and a key below it, and a margin of 8 mm all around. So it's 16 mm
wider than the sheet, but at least 146 mm, and 36 mm taller. With `bare`, it's exactly the sheet, and
has the same cuts and folds.

| Card | Sheet | Page |
|-|-|-|
| `card width 210 height 148` | 210 x 296 mm | 226 x 332 mm |
| `card width 210 height 148 bare` | 210 x 296 mm | 210 x 296 mm, which fits on A4 |

A bare page has no key, so: cut the solid black lines, fold the blue dashes inward, and fold the red dots
and dashes outward.

## Rounded corners

    card width 120 height 100 corners 8

Each of the flat sheet's four corners becomes a quarter circle, in the template and the preview, as in
[examples/castle.card](examples/castle.card). The ends of the spine stay as they are. The radius may be
up to half of the closed card's width or height, whichever is less.

The building has to keep clear of the curves. The card is refused, naming the block, if a block or a
roof would show past one once the card is closed. It's also refused if the wall or the floor is thinner
than `thinnest` between a block and a curve.

## Roofs

A roof is its block's front, carried on upward past the top fold. It's cut out of the block's top,
reaching `height` back from that fold, and leaves a hole of its own shape there.
[examples/castle.card](examples/castle.card) has all three shapes.

    roof on hall width 40 height 15
    roof on tower width 20 height 15 dome
    roof on rampart width 6 height 5 across 5 gap 5 square

A `gable` is a triangle. A `dome` is a half circle, on straight sides if it's higher than half its
width, and it can't be lower. A row of `square` roofs makes battlements. A roof can't run past its
block's side. The card is refused, naming the block, if:

- The roof would stick out of the closed card.
- The box around it isn't all bare paper of that block's top. The block may be too shallow, or another
  may cover part of the box, or hide the front at the roof's foot.
- A gable's or a dome's box meets another roof, a cut or a fold at its sides or back. Square roofs may
  touch or overlap each other, and merge. They may also reach the side or the back of the top.
- A deeper block, such as a porch, leaves less than `thinnest` of the front between its cuts or folds
  and a gable's slopes, by the shortest distance.

What's left can't be hanging or too thin, counting each roof's whole box as moved from the top to the
front. So leave some of the top fold, unless a flush neighbor holds the top.

A window may reach up into its own block's roofs from earlier lines, or lie wholly in them, as a clock
does. Its `up` still counts from the block's foot. The box around any window in that front has to stay
inside each slope and half circle, and at least `thinnest` from it. A roof may stand before a window
that's farther back.

## How sure it is

The program divides the sheet into strips that run from the top of the wall to the front of the floor.
It folds each over its blocks, cuts the roofs and windows, and then lists the straight cuts and folds.
The proofs cover those steps, and not reading the scene or drawing the pictures.

The proofs also see most shapes as rectangles:
- The box around a window's curve counts as a hole.
- The box around a gable or a dome counts as the roof's paper, so the real roof has less. Windows and
  deeper blocks are checked against its true shape too, but that's only tested.
- The card's corners count as square, except in the two rules about rounded corners.

**Proved**
- A block that would stick out of the closed card is refused by name. So is a roof, with its block's
  name and by how much. All of an accepted card's paper is inside the closed card.
- Every block of an accepted card stands on the floor or on other blocks, along its whole width.
- The strips use all of the sheet, and no paper twice.
- Before roofs and windows are cut, each strip is unbroken from the wall to the floor. Its lengths
  match exactly, so that it stands square and closes flat.
- The strips follow the outside of the blocks, and are raised nowhere else.
- A roof comes from the top just behind it, and stands flush with the front. So the top loses exactly
  what the front gains.
- Cutting the windows takes all of the paper inside them. Apart from the roofs, no other paper is
  moved or taken.
- Both sides of every fold meet at a right angle, at the same place in the open card. Apart from
  windows, a strip is cut across only at the back of a roof.
- The horizontal and vertical lines are just those that the card needs. There's a cut at the sheet's
  edge, at a window's straight edges, at a square roof's back, and between neighbors that aren't flush.
  There's a fold, the right way in or out, wherever the paper turns. Flush paper has no line.
- Every piece of an accepted card is attached to both the wall and the floor, by more than a corner,
  and some of the spine is left. A piece may still be loose, so that only its creases keep it square.
- Each flat piece of an accepted card is at least `thinnest` wide and tall everywhere, and every fold
  is at least that long. Measuring diagonally is only tested.
- A block that would show past a rounded corner of the closed card is refused by name. On an accepted
  card, no square roof or gable's peak shows past one.
- Where a block's fold on the wall or the floor ends beside a rounded corner, an accepted card has at
  least `thinnest` between that end and the curve.
- The blocks that are found to be hidden are all those whose whole front is behind deeper blocks, and
  no others.
- A scene that's refused changes no file or folder.

**Checked on every run:** each roof sits on its block, a window takes paper only from its own front,
and nothing reaches past the sheet's edge when its grid is laid out.

**Only tested**
- Reading scenes, including `mirrored`, rows and grids, and which roofs a window may reach into.
- That a scene which can be made is accepted. A program that also refused good scenes could pass the
  proofs.
- Refusing a hidden window, a curve that touches something, or a thin diagonal neck.
- Refusing a gable or a dome that meets something, or a window or a block that's too near its edge.
- That a gable's slopes and a dome stay inside a rounded corner, and that no other paper is too thin
  beside one.
- Cutting the rounded corners, and stopping the sides at them: that the outline is unbroken, and that
  its halves match.
- The cuts of curves, slopes and half circles, and that no line is drawn twice.
- Writing the template: its lines, its size, its pens and its key, and what `bare` leaves out.
- The preview, the counts, and the wording and numbers in messages.
- Writing the note that names hidden blocks, with each name once and in order.
- The note that names loose blocks. Finding loose pieces is compared with the equations of random
  linkages.

Two kinds of test do much of that, on random scenes with every shape of roof and window, mirrors,
grids and rounded corners, against a model made of cubes. One reads each template back, cuts and folds
it, and expects a scene to be refused just when the model is. Its cubes are from 0.01 to 450 mm, and
`thinnest` is one to four of them. The other paints the preview, and expects each point to show the
nearest paper. Those scenes seldom fit a window in a gable or a dome, so another test compares just
that with the model. They seldom bring a dome or a floor's fold near a corner, so those have examples.
One more test grows scenes around a gable, and measures each template from the slopes to its other lines.
None uses a real SVG viewer, and no template has been tried on real paper.
