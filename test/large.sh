#!/bin/sh
# Runs the built program, $PROGRAM, on scenes far larger than anyone would cut by hand.
set -eu

awk 'BEGIN {
  print "card width 10000 height 10000"
  for (i = 0; i < 300; i++) print "block b" i, "width", 9000 - 8 * i, "height", 4 + 4 * i, "depth", 2000 - 5 * i
}' > pyramid.card
"$PROGRAM" pyramid.card pyramid > report
grep -qx '600 cuts, 300 outward and 901 inward folds' report
[ "$(wc -c < pyramid/preview.svg)" -lt 2000000 ]

cat > offices.card <<END
card width 10000 height 10000
block offices width 9000 height 9000 depth 100
window on offices up 2 width 2 height 3 across 200 rows 200 gap 2 arched
END
"$PROGRAM" offices.card offices > report
grep -qx '160,002 cuts, 1 outward and 4 inward folds' report
