#!/bin/sh
# Runs the built program, $PROGRAM, on as many blocks as a scene may have, before and behind gables.
set -eu
. "$(dirname "$0")/expect.sh"

# Takes the card's limit, and the porches' height. Prints 100,000 gables, with porches before them,
# and blocks inside their hall that are nearly as wide as it is.
scene() {
  awk -v thinnest="$1" -v height="$2" 'BEGIN {
    print "card width 10000 height 10000 bare thinnest", thinnest
    print "block hall width 9999 height 40 depth 20"
    print "roof on hall width 0.06 height 0.5 across 100000 gap 0.02"
    for (i = 0; i < 2500; i++) print "block porch" i, "x", 2 * i - 2500, "width 1 height", height, "depth 30"
    for (i = 0; i < 2499; i++) print "block safe" i, "width", 9998 - i, "height 10 depth 10"
  }'
}

scene 0.02 39.9 > street.card
"$PROGRAM" street.card street > report
[ "$(grep '^Hidden inside other blocks: "safe0", "safe1", ' report | tr -cd , | wc -c)" -eq 2498 ]
grep -q 'width="10000mm" height="20000mm"' street/template.svg

# However large the limit is, a gable is only measured to the blocks that are beside it.
for thinnest in 0.02 10000; do
  scene $thinnest 39.99 > threads.card
  expect_exit 1 "$PROGRAM" threads.card
  expect_text err 'block "porch0" leaves a gable on "hall" too thin: 0.01 mm'
done
