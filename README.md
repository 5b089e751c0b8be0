# Pop-up card templates

Describe a building as blocks and windows, and get the cuts and folds that make it rise out of one
folded sheet, with no glue.

    stet build
    tmp/main examples/town-hall.card tmp/town-hall

That saves `template.svg`, to print at 100% and cut, and `preview.svg`, the card standing open.
Leave out the folder to only check the scene. The exit code is 1 if the card can't be made, 2 for a
mistake in the scene or the command line, and 3 if a file can't be read or saved.

## Scenes

One half of the open card is the floor, and the other is the wall. Lengths are in millimeters.

    title Chapel
    card width 120 height 100   # closed, so the sheet is 120 x 200

    block nave width 50 height 40 depth 25
    block aisle x 35 width 20 height 22 depth 25 mirrored
    block tower on nave width 18 height 35 depth 14

    window on nave width 14 height 24 pointed
    window on aisle up 6 width 4 height 10 across 2 gap 3 arched
    window on tower up 20 width 10 height 10 round

| Setting | For | Meaning |
|-|-|-|
| `width`, `height` | all | Its size. |
| `thinnest` | card | The thinnest paper that survives. It's 2 unless you say. |
| `depth` | block | How far its front is from the wall. |
| `on` | block, window | The earlier block that it stands on, or whose front it's cut in. |
| `x` | block, window | How far its middle is to the right of that block's, or of the card's. |
| `mirrored` | block, window | Adds a mirror image at `-x`, with everything that's on it. |
| `up` | window | How far it is above the foot of its block. Leave it out for a door. |
| `across`, `rows`, `gap` | window | Repeats it in a grid, with this much paper between. |
| `square`, `arched`, `pointed`, `round` | window | Its shape. It's square unless you say. |

Blocks that touch or overlap are merged. A card is refused if a block sticks out or overhangs, if a
window is hidden or cuts a piece loose, or if any paper is too thin. With `height 50` for the tower:

    popup: block "tower" would stick 4 mm out of the closed card: make it lower or shallower

## How sure it is

The program divides the sheet into strips, folds each over its blocks, and then cuts the windows and
traces the lines.

**Proved**
- A block that would stick out of the closed card is refused by name, and every block of an
  accepted card stands on the floor or on other blocks, along its whole width.
- The strips and their faces cover the sheet exactly once.
- Before windows are cut, each strip is an unbroken chain from the wall to the floor. Its lengths
  match exactly, so that it stands square, closes flat and stays inside the closed card.
- The strips follow the outside of the blocks, and are raised nowhere else.
- Nothing is saved for a scene that's refused.
- The search for hanging pieces reaches just those that a chain of folds holds. Finding the pieces
  and folds to give it, and refusing the rest, is only tested.

**Checked on every run:** both sides of each fold meet at the same place in the open card, and a
window takes paper only from its own front.

**Only tested:** reading scenes, tracing the cuts and folds, windows, thin paper, the note about
loose steps, and both pictures. One test reads the templates of random scenes with square windows,
folds them a millimeter at a time, and compares them with a model made of cubes. No template has
been tried on real paper.
