# Reviews

## 2027-01-08, after rounded corners (68ac6b9)

### Bug: a block in front of a gable can leave paper far thinner than the limit

    card width 120 height 100
    block hall width 60 height 40 depth 20
    roof on hall width 50 height 5
    block porch width 46 height 39.8 depth 30

**The right answer** is to refuse it as too thin, with exit code 1. Each of the porch's side cuts ends
0.59 mm from a slope of the gable, and the limit is 2 mm. Those two necks are all that holds the gable
to the hall, and the porch's top hangs from the gable. NOTES.md's rules 6 and 10 say that no paper is
left too thin, and that no roof leaves any. The program itself refuses the same necks if the last line
is `window on hall width 46 height 39.8`: "too thin: 0.588 mm, where it needs 2".

**What it did:** exit code 0, no warning, and both pictures saved. The template has the cuts
`M-25,-20 L0,-25 L25,-20` and `M23,-19.8 L23,30`. It also accepts a porch of `height 39` under a gable
of `height 10` (1.67 mm), and a porch of `height 39.99` under a gable of `height 2` (0.17 mm).

The roofs ticket and README.md do say that a roof's whole box counts as the front's paper, and this
card passes by that measure. It's listed as a bug because the same ticket says that no roof may leave
paper too thin, and excuses only a gable's tip and a dome's crown.

### For the owner to decide
- **A needle of a gable is accepted.** On the hall above, `roof on hall width 2 height 18` is under
  2 mm wide all the way up from its foot. Is all of that a "tip"?
- **A card that fills a sheet of paper can't be printed on that sheet.** `card width 210 height 148`
  is a folded A4, but its template's page is 226 x 332 mm with the margin and the key. The report gives
  only the sheet's size. Shrinking the page to fit would shrink the thinnest paper too.

### Tried, with nothing wrong
- 52,500 random scenes with blocks, mirrors, roofs and windows, each with and without `corners`,
  against a separate calculation of what shows past a curve or is too near one. The verdicts agreed,
  the counts didn't change, and nothing panicked.
- 2,100 of their templates, read back: the quarter circles are true and meet the sides, no cut ends in
  the middle of paper, and no line of the building comes too near a curve.
- Both pictures in Chromium, for the castle, and for the largest corners with notches in the sheet's side.
- `corners` at and past each limit, and oddly written numbers. Titles with markup and control
  characters, a stray byte order mark, lone CRs, and text that isn't UTF-8.
- A scene from a pipe or through a link, a template given as the scene, and pictures that are links or
  folders. No other file was overwritten.
- The largest scenes. 5,000 blocks with a million windows took 12 s, and with a million roofs 20 s.
  2,400 huge overlapping windows took 44 s. 5,000 nested steps took 6 s and 4 GB to be refused as too
  intricate. Nobody would cut these, so they aren't counted as bugs.

## 2027-01-08, a second look (e235b2c)

No new bug. The one above is still there.

### For the owner to decide
- **A block that's wholly inside another vanishes without a word.** Add `block porch width 20 height 15
  depth 8` to the bare hall above, as if `depth` counted from the hall's front. It's accepted, and the
  template is the same as with no porch. That's merging, as README.md says, but a hidden window or roof
  is refused. Should the report name such a block?
- **A title can lose its end.** `title Flat #3` gives "Flat", and on a card 120 mm wide the template's
  page cuts a title off after about 70 characters. Both are documented, and neither touches the card.

### Tried, with nothing wrong
- 1,500 crowded cards, grown a line at a time in 105,000 runs, with no panic. A sample was also flipped,
  scaled by 7, reordered, and given each roof and window twice. Verdicts and counts didn't change.
- Their templates, and 4,000 more with windows and blocks packed around a gable or a dome, against a
  separate model with the true slopes and curves. Sampling found no line missing or extra. Of the places
  that measured under `thinnest`, the ones I looked at were the bug above, the foot of a needle of a
  gable, or just a corner of wide paper.
- 1,000 of their previews, drawn by Chromium and compared with lines of sight into that model. Only
  hairlines differed, such as faint seams between faces.
- A city of 150 blocks with roofs and 1,200 windows took 0.03 s, and Chromium drew it in 2 s. 2,400
  steps with a roof on the lowest took 0.1 s.
- A scene named `template.svg`, given as `/dev/stdin` or with a folder of `new/..`, wasn't overwritten.
  Folders that are nested, missing, linked or oddly named worked or gave exit code 3. Twenty runs at once
  into one folder left no stray file, though the template and the preview came from different runs.
- Titles in Hebrew, with emoji, and with characters that XML forbids all gave well-formed pictures.
  Numbers with commas or units, a block named `on`, and the largest lengths and counts did no harm.
