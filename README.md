# Pop-up card templates

This program turns a description of a building into a pop-up card that's cut from one sheet, with no
glue. You describe the building as blocks, roofs and windows. The program checks that the card can be
made, and saves a full-size template to cut and a preview of the card standing open.

## A first card

A description is a text file, called a scene. This one is [examples/chapel.card](examples/chapel.card).
Its lengths are in millimeters.

    title Chapel
    card width 120 height 100   # closed, so the sheet is 120 x 200

    block nave width 50 height 40 depth 25
    block aisle x 35 width 20 height 22 depth 25 mirrored
    block tower on nave width 18 height 35 depth 14

    window on nave width 14 height 24 pointed
    window on aisle up 6 width 4 height 10 across 2 gap 3 arched
    window on tower up 20 width 10 height 10 round

From the project's folder, build the program once. Then give it the scene, and a folder for the pictures.

    stet build
    tmp/main examples/chapel.card tmp/chapel

It prints this report:

    Chapel: a sheet of 120 x 200 mm
    27 cuts, 4 outward and 10 inward folds
    Saved template.svg
    Saved preview.svg

Open `tmp/chapel/preview.svg` in a web browser to see the chapel. To make it:

1. Print `tmp/chapel/template.svg` on thin card at 100%, and not scaled to fit the page. Check that the
   bar below the sheet is 50 mm long. The printed side will be the inside of the card.
2. Score the blue and the red lines, without cutting through them.
3. Cut the solid black lines, leaving the sheet's outline until last. Only the windows and the door
   come away.
4. With the printed side facing you, fold the blue dashes inward, as valleys. Fold the red dots and
   dashes outward, as mountains, by pushing the building toward you from behind.
5. Close the card slowly, and press it flat. When you open it to a right angle, the chapel stands up.

To check a scene without saving anything, leave out the folder. If the card can't be made, the program
says why, saves nothing and exits with code 1. The code is 2 for a mistake in the scene or the command
line, and 3 if a file can't be read or saved. For something larger, try
[examples/town-hall.card](examples/town-hall.card) or [examples/castle.card](examples/castle.card).

## Scenes

The card opens to a right angle. One half of it is the floor, and the other, of the same size, is the
wall. Each line of a scene begins with `title`, `card`, `block`, `roof` or `window`. A block's name comes
next, and settings follow in any order. A `#` begins a comment, except on the `title` line, where it's
an ordinary character.

| Setting | For | Meaning |
|-|-|-|
| `width`, `height` | all | Its size. |
| `thinnest` | card | The thinnest paper that survives. It's 2 unless you say. |
| `corners` | card | The radius of the sheet's four corners. They're square unless you say. |
| `bare` | card | Makes the template's page exactly the sheet, with no margin, title or key. |
| `depth` | block | How far its front is from the wall. |
| `on` | block, roof, window | The earlier block that it stands on, or whose front it's cut in. |
| `x` | block, roof, window | How far its middle is to the right of that block's, or of the card's. |
| `mirrored` | block, roof, window | Adds a mirror image at `-x`, with everything that's on it. |
| `up` | window | How far it is above the foot of its block. Leave it out for a door. |
| `across`, `gap` | roof, window | Repeats it in a row, with this much paper between. |
| `rows` | window | Repeats that row upward, with the same gap. |
| `square`, `arched`, `pointed`, `round` | window | Its shape. It's square unless you say. |
| `gable`, `dome`, `square` | roof | Its shape. It's a gable unless you say. |

Blocks that touch or overlap are merged. A card is refused if a block sticks out or overhangs, if a
window is hidden or cuts a piece loose, or if any paper is too thin. If the chapel's tower has
`height 50`, the program prints:

    popup: block "tower" would stick 4 mm out of the closed card: make it lower or shallower

A block is hidden if its whole front is behind one or more deeper blocks, as when a porch's `depth` is
counted from the nave's front. The card is still made, and the report names the block, even if only one
of its mirror images is hidden:

    Hidden inside other blocks: "porch"

Some pieces aren't pulled square as the card opens, such as two steps of the same width. These are called
loose. The card is still made, and the report names their blocks:

    Only their creases keep these square, so fold them firmly: "hall", "step"

## The template's page

The page is the sheet with a title and a key below it, and a margin of 8 mm all around. So it's 16 mm
wider than the sheet, but at least 146 mm, and 36 mm taller. With `bare`, it's exactly the sheet, and
has the same cuts and folds.

| Card | Sheet | Page |
|-|-|-|
| `card width 210 height 148` | 210 x 296 mm | 226 x 332 mm |
| `card width 210 height 148 bare` | 210 x 296 mm | 210 x 296 mm, which fits on A4 |

A bare page has no key, so cut and fold its lines as in [A first card](#a-first-card).

## Rounded corners

    card width 120 height 100 corners 8

Each of the flat sheet's four corners becomes a quarter circle, in the template and the preview, as in
[examples/castle.card](examples/castle.card). The ends of the spine stay as they are. The radius may be
up to half of the closed card's width or height, whichever is less.

The building has to keep clear of the curves. The card is refused, naming the block, if a block or a
roof would show past one once the card is closed. It's also refused if the wall or the floor is thinner
than `thinnest` between a block and a curve.

## Roofs

A roof is its block's front, carried on upward past the top fold. It's cut out of the block's top,
reaching `height` back from that fold, and leaves a hole of its own shape there.
[examples/castle.card](examples/castle.card) has all three shapes.

    roof on hall width 40 height 15
    roof on tower width 20 height 15 dome
    roof on rampart width 6 height 5 across 5 gap 5 square

A `gable` is a triangle. A `dome` is a half circle, on straight sides if it's higher than half its
width, and it can't be lower. A row of `square` roofs makes battlements. A roof can't run past its
block's side. The card is refused, naming the block, if:

- The roof would stick out of the closed card.
- The box around it isn't all bare paper of that block's top. The block may be too shallow, or another
  may cover part of the box, or hide the front at the roof's foot.
- A gable's or a dome's box meets another roof, a cut or a fold at its sides or back. Square roofs may
  touch or overlap each other, and merge. They may also reach the side or the back of the top.
- A deeper block, such as a porch, leaves less than `thinnest` of the front between its cuts or folds
  and a gable's slopes, by the shortest distance.

What's left can't be hanging or too thin, counting each roof's whole box as moved from the top to the
front. So leave some of the top fold, unless a flush neighbor holds the top.

A window may reach up into its own block's roofs from earlier lines, or lie wholly in them, as a clock
does. Its `up` still counts from the block's foot. The box around any window in that front has to stay
inside each slope and half circle, and at least `thinnest` from it. A roof may stand before a window
that's farther back.

## How sure it is

The program's checks and its plan of cuts and folds are largely proved, which means that the compiler
has shown them to hold for every scene. Reading your scene and drawing the pictures are only tested, on
examples and on many random scenes. No template has been tried on real paper, so look at the preview,
and cut a trial card before you use your best paper.

### What you can rely on

For any card that the program accepts, these are proved of the plan that the template is drawn from.

- **It can stand square and close flat.** Both sides of every fold meet at a right angle, at the same place
  in the open card. All of the paper is inside the card once it's closed.
- **It's the building that you described.** The paper follows the outside of your blocks, and apart from
  roofs it's raised nowhere else. Every block stands on the floor or on other blocks, along its whole
  width. Each roof stands flush with its front, and each window is cut out completely.
- **No paper is used twice.** A roof comes from the top just behind it, so the top loses exactly what
  the front gains. Apart from roofs and windows, no paper is moved or taken.
- **Nothing is left hanging.** Every piece is attached to both the wall and the floor, by more than a
  corner, and some of the spine is left. A piece may still be loose, so that only its creases keep it
  square.
- **No piece is too narrow.** Each flat piece is at least `thinnest` wide and tall everywhere, and every
  fold is at least that long. Measuring diagonally, or beside a roof's slope or dome, is only tested.
- **The horizontal and vertical lines are just those that the card needs.** There's a fold, the right
  way in or out, wherever the paper turns. There's a cut at the sheet's edge, at a window's straight
  edges, at a square roof's back, and between neighbors that aren't flush. Flush paper has no line.
  Slopes and curves are only tested.
- **Blocks keep clear of rounded corners.** No block, square roof or gable's peak shows past one in the
  closed card. Where a block's fold on the wall or the floor ends beside one, there's at least
  `thinnest` between that end and the curve.
- **Hidden blocks are found.** They're all those whose whole front is behind deeper blocks, and no others.

It's also proved that a block which would stick out of the closed card, or show past a rounded corner,
is refused by name. So is a roof that would stick out past the card's end, with its block's name and by
how much. A scene that's refused changes no file or folder.

These proofs see most shapes as rectangles:
- The box around a window's curve counts as a hole.
- The box around a gable or a dome counts as the roof's paper, so the real roof has less. Windows and
  deeper blocks are checked against its true shape too, but that's only tested.
- The card's corners count as square, except where rounded corners are named above.

### What is only tested

- Your scene is read as you meant it, including `mirrored`, rows of roofs and windows, and which roofs a
  window may reach into.
- A scene that can be made is accepted. A program that also refused good scenes could pass the proofs.
- A hidden window, a curve that touches something, and a thin diagonal neck are refused.
- A gable or a dome that meets something is refused, and so is a window or a block that's too near its
  edge.
- A gable's slopes and a dome stay inside a rounded corner, and no other paper is too thin beside one.
- The outline is one unbroken cut, even with rounded corners, and its halves match.
- Curves, slopes and half circles are cut in the right place, and no line is drawn twice.
- The template shows the plan's lines at full size, with the right pens and key, and `bare` leaves out
  only what it should.
- The preview, the counts, and the wording and numbers in messages are right.
- The report names the hidden blocks that were found, each once and in order.
- The report names the loose blocks.

### For programmers

`design.plan` in [src/design.stet](src/design.stet) is the place to start, and its claims are most of
what's proved. It divides the sheet into strips that run from the top of the wall to the front of the
floor, and folds each over its blocks. Then it lays the strips on a grid, cuts the roofs and windows,
and lists the straight cuts and folds. To check a change, run `stet prove --thorough` and then
`stet test --thorough --scripts`.

It's proved that the strips use all of the sheet, and no paper twice. Before roofs and windows are cut,
each strip is unbroken from the wall to the floor, and its lengths match exactly. Apart from windows, a
strip is cut across only at the back of a roof.

Three rules are checked on every run, and not proved. Each roof sits on its block, a window takes paper
only from its own front, and nothing reaches past the sheet's edge when its grid is laid out.

Two kinds of test cover much of the rest, on random scenes with every shape of roof and window, mirrors,
grids and rounded corners, against a model made of cubes. One reads each template back, cuts and folds
it, and expects a scene to be refused just when the model is. Its cubes are from 0.01 to 450 mm, and
`thinnest` is one to four of them. The other paints the preview, and expects each point to show the
nearest paper. Those scenes seldom fit a window in a gable or a dome, so another test compares just
that with the model. They seldom bring a dome or a floor's fold near a corner, so those have examples.
One more test grows scenes around a gable, and measures each template from the slopes to its other lines.
Finding loose pieces is compared with the equations of random linkages. No test uses a real SVG viewer.
