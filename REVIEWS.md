# Reviews

## 2027-01-08, after rounded corners (68ac6b9)

### Bug: a block in front of a gable can leave paper far thinner than the limit

    card width 120 height 100
    block hall width 60 height 40 depth 20
    roof on hall width 50 height 5
    block porch width 46 height 39.8 depth 30

**The right answer** is to refuse it as too thin, with exit code 1. Each of the porch's side cuts ends
0.59 mm from a slope of the gable, and the limit is 2 mm. Those two necks are all that holds the gable
to the hall, and the porch's top hangs from the gable. NOTES.md's rules 6 and 10 say that no paper is
left too thin, and that no roof leaves any. The program itself refuses the same necks if the last line
is `window on hall width 46 height 39.8`: "too thin: 0.588 mm, where it needs 2".

**What it did:** exit code 0, no warning, and both pictures saved. The template has the cuts
`M-25,-20 L0,-25 L25,-20` and `M23,-19.8 L23,30`. It also accepts a porch of `height 39` under a gable
of `height 10` (1.67 mm), and a porch of `height 39.99` under a gable of `height 2` (0.17 mm).

The roofs ticket and README.md do say that a roof's whole box counts as the front's paper, and this
card passes by that measure. It's listed as a bug because the same ticket says that no roof may leave
paper too thin, and excuses only a gable's tip and a dome's crown.

### For the owner to decide
- **A needle of a gable is accepted.** On the hall above, `roof on hall width 2 height 18` is under
  2 mm wide all the way up from its foot. Is all of that a "tip"?
- **A card that fills a sheet of paper can't be printed on that sheet.** `card width 210 height 148`
  is a folded A4, but its template's page is 226 x 332 mm with the margin and the key. The report gives
  only the sheet's size. Shrinking the page to fit would shrink the thinnest paper too.

### Tried, with nothing wrong
- 52,500 random scenes with blocks, mirrors, roofs and windows, each with and without `corners`,
  against a separate calculation of what shows past a curve or is too near one. The verdicts agreed,
  the counts didn't change, and nothing panicked.
- 2,100 of their templates, read back: the quarter circles are true and meet the sides, no cut ends in
  the middle of paper, and no line of the building comes too near a curve.
- Both pictures in Chromium, for the castle, and for the largest corners with notches in the sheet's side.
- `corners` at and past each limit, and oddly written numbers. Titles with markup and control
  characters, a stray byte order mark, lone CRs, and text that isn't UTF-8.
- A scene from a pipe or through a link, a template given as the scene, and pictures that are links or
  folders. No other file was overwritten.
- The largest scenes. 5,000 blocks with a million windows took 12 s, and with a million roofs 20 s.
  2,400 huge overlapping windows took 44 s. 5,000 nested steps took 6 s and 4 GB to be refused as too
  intricate. Nobody would cut these, so they aren't counted as bugs.
