#!/bin/sh
# Tests the output and exit codes of the built program, $PROGRAM. It runs in an empty folder.
set -eu
. "$(dirname "$0")/expect.sh"

printf 'title Hut\ncard width 100 height 80\nblock hut width 40 height 30 depth 20\n' > hut.card
expect_exit 0 "$PROGRAM" hut.card pictures
expect_text out 'Hut: a sheet of 100 x 160 mm'
expect_text pictures/template.svg 'd="M-20,-10 L20,-10"'
expect_text pictures/preview.svg 'the card standing open'

echo 'block mast on hut width 5 height 45 depth 10' >> hut.card
expect_exit 1 "$PROGRAM" hut.card refused
expect_text err 'block "mast" would stick 5 mm out of the closed card'
[ ! -e refused ]

expect_exit 3 "$PROGRAM" missing
expect_text err 'no such file or folder'

expect_exit 0 "$PROGRAM" --help
expect_text out usage
