#!/bin/sh
# Tests that the built program, $PROGRAM, is quick to refuse paper that's far too thin.
set -eu
. "$(dirname "$0")/expect.sh"

# Takes the card's limit, and the width and height of its windows. Each run needs under a second.
expect_refusal() {
  cat > mesh.card <<END
card width 2000 height 2000 thinnest $1
block hall width 1500 height 1500 depth 200
window on hall up 5 width $2 height $3 gap 0.01 across 400 rows 400
END
  echo "thinnest $1, windows $2 x $3"
  expect_exit 1 timeout 20 "$PROGRAM" mesh.card
  expect_text err 'the front of "hall" is too thin'
}

for thinnest in 2 100 10000; do
  for width in 0.01 3; do
    for height in 0.01 3; do expect_refusal $thinnest $width $height; done
  done
done
