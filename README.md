# Pop-up card templates

Describe a building as blocks and windows, and get the cuts and folds that make it rise out of one
folded sheet, with no glue.

    stet build
    tmp/main examples/town-hall.card tmp/town-hall

That saves `template.svg`, to print at 100% and cut, and `preview.svg`, the card standing open.
Leave out the folder to only check the scene. The exit code is 1 if the card can't be made, 2 for a
mistake in the scene or the command line, and 3 if a file can't be read or saved.

## Scenes

One half of the open card is the floor, and the other is the wall. Lengths are in millimeters, and a
`#` begins a comment, even in a title.

    title Chapel
    card width 120 height 100   # closed, so the sheet is 120 x 200

    block nave width 50 height 40 depth 25
    block aisle x 35 width 20 height 22 depth 25 mirrored
    block tower on nave width 18 height 35 depth 14

    window on nave width 14 height 24 pointed
    window on aisle up 6 width 4 height 10 across 2 gap 3 arched
    window on tower up 20 width 10 height 10 round

| Setting | For | Meaning |
|-|-|-|
| `width`, `height` | all | Its size. |
| `thinnest` | card | The thinnest paper that survives. It's 2 unless you say. |
| `depth` | block | How far its front is from the wall. |
| `on` | block, window | The earlier block that it stands on, or whose front it's cut in. |
| `x` | block, window | How far its middle is to the right of that block's, or of the card's. |
| `mirrored` | block, window | Adds a mirror image at `-x`, with everything that's on it. |
| `up` | window | How far it is above the foot of its block. Leave it out for a door. |
| `across`, `rows`, `gap` | window | Repeats it in a grid, with this much paper between. |
| `square`, `arched`, `pointed`, `round` | window | Its shape. It's square unless you say. |

Blocks that touch or overlap are merged. A card is refused if a block sticks out or overhangs, if a
window is hidden or cuts a piece loose, or if any paper is too thin. With `height 50` for the tower:

    popup: block "tower" would stick 4 mm out of the closed card: make it lower or shallower

## How sure it is

The program divides the sheet into strips, folds each over its blocks, and then cuts the windows and
traces the lines. The proofs run from the blocks and windows that were read to the list of straight
cuts and folds. They count the whole box around a window's curve as a hole, and leave the
cuts around that box to the curve.

**Proved**
- A block that would stick out of the closed card is refused by name, and every block of an
  accepted card stands on the floor or on other blocks, along its whole width.
- The strips and their faces cover the sheet exactly once.
- Before windows are cut, each strip is an unbroken chain from the wall to the floor. Its lengths
  match exactly, so that it stands square, closes flat and stays inside the closed card.
- The strips follow the outside of the blocks, and are raised nowhere else.
- Cutting the windows takes all of the paper inside them, and moves or takes no other.
- Both sides of every fold meet at a right angle, at the same place in the open card.
- The straight cuts and folds are just those that this paper needs. It's cut at the sheet's edge, at
  a window's straight edges, and from paper beside it that isn't flush. It's folded, inward or
  outward as the corner requires, wherever it turns. There's no line between paper that's flush.
- All of an accepted card's paper is attached to both the wall and the floor, by flat paper and by
  folds that lead toward each. A corner doesn't count as a join. Some of the spine is left. An
  attached piece may still be loose, so that only its creases keep it square.
- Each flat piece of an accepted card is at least `thinnest` across, from side to side and from top
  to bottom, and every fold is at least that long. Diagonal necks are only tested.
- A scene that's refused changes no file or folder.

**Checked on every run:** a window takes paper only from its own front, and nothing reaches past the
sheet's edge when its grid is laid out.

**Only tested**
- Reading scenes, including `mirrored` and grids of windows.
- That a scene which can be made is accepted. A program that also refused good scenes could pass the
  proofs.
- Refusing a hidden window, a curve that touches something, or a thin diagonal neck.
- The curves' own cuts, and that no line is drawn twice.
- Writing the template: its lines, its size, its pens and its key.
- The preview, the counts, and the wording and numbers in messages.
- The note that names loose blocks. Finding loose pieces is compared with the equations of random
  linkages.

Two tests do much of that, on random scenes with every shape of window, mirrors and grids, against a
model made of cubes. One reads each template back, cuts and folds it, and expects a scene to be
refused just when the model is. Its cubes are from 0.01 to 450 mm, and `thinnest` is one to four of
them. The other paints the preview, and expects each point to show the nearest paper. Neither uses a
real SVG viewer, and no template has been tried on real paper.
