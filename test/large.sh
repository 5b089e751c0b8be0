#!/bin/sh
# Runs the built program, $PROGRAM, on scenes far larger than anyone would cut by hand.
set -eu
. "$(dirname "$0")/expect.sh"

awk 'BEGIN {
  print "card width 10000 height 10000"
  for (i = 0; i < 300; i++) print "block b" i, "width", 9000 - 8 * i, "height", 4 + 4 * i, "depth", 2000 - 5 * i
}' > pyramid.card
"$PROGRAM" pyramid.card pyramid > report
grep -qx '600 cuts, 300 outward and 901 inward folds' report
[ "$(wc -c < pyramid/preview.svg)" -lt 2000000 ]

cat > offices.card <<END
card width 10000 height 10000
block offices width 9000 height 9000 depth 100
window on offices up 2 width 2 height 3 across 200 rows 200 gap 2 arched
END
"$PROGRAM" offices.card offices > report
grep -qx '160,002 cuts, 1 outward and 4 inward folds' report

# A row and a column of windows divide the sheet into as many parts as a whole grid of them would.
cat > cross.card <<END
card width 200 height 200 thinnest 0.01
block hall width 100 height 100 depth 20
window on hall up 5 width 0.01 height 0.01 gap 0.01 across 2500
window on hall up 10 width 0.01 height 0.01 gap 0.01 rows 2500
END
expect_exit 1 "$PROGRAM" cross.card
expect_text err 'too intricate'

# This is as many windows as a scene may have.
cat > mesh.card <<END
card width 1200 height 1200 thinnest 0.5
block hall width 1100 height 1100 depth 20
window on hall up 5 width 0.5 height 0.5 gap 0.5 across 1000 rows 1000
END
"$PROGRAM" mesh.card > report
grep -qx '4,000,002 cuts, 1 outward and 4 inward folds' report

# Each of as many blocks as a scene may have is measured to the largest corners, and named once.
awk 'BEGIN {
  print "card width 10000 height 10000 corners 5000"
  for (i = 0; i < 5000; i++) print "block b" i, "width 10000 height", 5000 - i, "depth", 2 + i
}' > rounded.card
expect_exit 1 "$PROGRAM" rounded.card
[ "$(grep -c 'out of the closed card at a corner' err)" = 5000 ]
