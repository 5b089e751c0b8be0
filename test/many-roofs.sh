#!/bin/sh
# Runs the built program, $PROGRAM, on as many roofs as a scene may have.
set -eu
. "$(dirname "$0")/expect.sh"

# Prints a card with this many steps.
steps() {
  awk -v count="$1" 'BEGIN {
    print "card width 10000 height 10000 thinnest 0.01"
    for (i = 0; i < count; i++) print "block b" i, "width 9999 height", 5000 - i, "depth", 1 + i
  }'
}

# Half a million gables, each with a window. Roofs that are given twice count once.
steps 4 > gables.card
for i in 0 1 2 3; do
  roofs="roof on b$i width 0.06 height 0.5 across 125000 gap 0.01"
  echo "$roofs"
  echo "window on b$i up $((5000 - i)) width 0.01 height 0.1 across 125000 gap 0.06"
  echo "$roofs"
done >> gables.card
"$PROGRAM" gables.card > report
grep -qx '3,000,002 cuts, 500004 outward and 7 inward folds' report

echo 'roof on b0 x 4900 width 1 height 0.5' >> gables.card
expect_exit 2 "$PROGRAM" gables.card
expect_text err 'more than 1,000,000 windows and roofs'

# The preview has to draw every other step before this roof.
steps 5000 > stairs.card
echo 'roof on b4999 width 1 height 0.5 dome' >> stairs.card
"$PROGRAM" stairs.card stairs > report
grep -qx 'Saved preview.svg' report
