# Notes

## Rules that must always hold
1. Every raised piece stays attached to the sheet, at both the wall and the floor, whatever roofs and
   windows are cut in it.
2. No patch of paper is used twice. Where a roof is cut, the top loses exactly what the front gains.
3. Each step's lengths match exactly, so the card opens upright and closes flat, with nothing sticking
   out, not even a roof. A block that would stick out is refused by name.
4. What rises is the building that the scene describes, with no cut or fold between flush blocks.
5. No paper is left thinner than `thinnest`. That includes the paper beside a roof, around a window in
   one, and beside a gable's slope, whatever made the other edge. Only a gable's tip is excused there.
6. The template is full size, and has the same cuts and folds whether or not it's bare.
7. The outline is one unbroken cut, and the two halves match when the card is closed.
8. The report names every hidden block, and no other.
9. A refused scene writes nothing.

## Other rules
- A scene may have 5,000 blocks, and a million windows and roofs together, counting mirror images.
  It's also refused as too intricate if lines through all of their edges would divide the sheet into
  more than 25 million parts.
- A length has at most two decimal places and is at most 10 m. `across` and `rows` go up to a million.
- A length that has to be more than 0 is told so, however far below it is. An `x` or an `up` below
  -10 m is told that it can't be less than that.
- The largest radius for `corners` is rounded down to two decimal places, so that it can be typed.
- A block or a roof may just reach a rounded corner of the closed card. A gable or a dome counts by its
  true shape there, and not by its box. How far one sticks out is measured square to the curve.
- A rounded corner isn't thin in itself. Only the paper between it and a block is measured.
- A block's name is one word, and no two lines may give the same one.
- Windows with the same shape, size and place count as one, and so do a block's images that coincide.
- Roofs with the same shape, size and place are cut once, and go by the first block that has one.
  Toward the million, such a roof counts once for each block that it's on.
- Every block reaches back to the wall. A stacked block may span several blocks, if each is at least
  as deep as it is.
- A block may reach the side of the card, but some of the spine has to be left.
- A window may span square roofs that touch. It can't use a roof of its block's mirror image, unless
  the two images coincide.
- Nothing may touch even a back corner of a gable's or a dome's box, and no other roof may lie inside
  it. A cut may end at a front corner, as the fold does.
- A narrow gable is allowed if its foot is at least `thinnest` wide. All of the rest is its tip.
- A deeper block's cut may carry on from a gable's foot. No paper lies between that cut and the slope
  that it touches, and only the gable's tip lies between it and the other slope.
- A window may notch a square roof's edge or a dome's straight side, as it may a block's side.
- Square windows may overlap each other, or touch a fold or an edge. A curve can't touch anything.
- Paper isn't joined where it only meets at a corner, and such a corner doesn't count as thin.
- An arch is half as high as it's wide, or four fifths if it's pointed. Its window has to be taller.
- Thin paper is measured to the box around a window's curve, which errs toward refusing. A fold that's
  shorter than the limit is too thin as well. Each flat piece reports only its thinnest place, and
  each line of windows only its nearest approach to a block's gables and domes. Of the deeper blocks
  that are too near a block's gables, only the nearest is named.
- The note about loose blocks names one block for each flat piece that could move if its folds were
  free hinges. It may also name blocks whose pieces only lock each other by their lengths.
- The note about hidden blocks follows the one about loose blocks, and gives each name once, in the
  scene's order. Being flush saves a block only where that front shows, so a block is still hidden if
  just its top or its side is flush with a deeper one's. A roof hides no block.
- Problems come in rounds: blocks and roofs that don't fit, hidden windows, intricacy, crowded curves,
  crowded gables and domes, and then hanging and thin paper.
- Positions in messages are in the open card, with x measured from its middle.
- The count of cuts has one for each straight line or curve, and leaves out the sheet's four sides
  and its rounded corners.
- The outline's sides and quarter circles are separate strokes, which meet end to end.
- In the preview, roofs cast no shadows.
- A fold of 1 mm or more always shows a gap. A shorter one may differ from a cut only by its color.
- The template's page is never scaled or split to fit a printer. A title isn't wrapped, so the end of
  a long one may run off the page.
- A bare template's outline runs along the page's edge, so half of that stroke's width is off the page.
  The file still has the title as its name in a viewer, which isn't printed on the page.
- The folder is made if it's missing, and pictures in it are replaced, unless one is the scene itself.
  Each is saved whole, and the template first. If saving the preview fails, the old preview stays.
- A scene is UTF-8, and its lines end in LF or CR LF.
- A title may begin with `#` straight after the word `title`, so `title#1` gives "#1".
