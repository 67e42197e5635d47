#!/bin/sh
# Plays the built program, $PROGRAM.
set -eu

expect_text() {
  grep -qF -- "$1" out || { echo "expected '$1', but got: $(tail -n 30 out)"; exit 1; }
}

printf '%s\n' 'field 3' "A B A' B'" 'pull A' moor | "$PROGRAM" > out
expect_text 'The ship comes free.'
expect_text 'MOORED, with 14 fathoms.'

# These make the widest picture and the tallest, with all of the longest rope.
for pair in ns ew; do
  { echo 'field 12'; yes $pair | head -n 41 | tr -d '\n'; printf '\npull\nmoor\n'; } | "$PROGRAM" > out
  expect_text '82 of 82 fathoms'
  expect_text 'The farmer says no.'
done

# The game goes on after bytes that aren't text, and after a route of ten million steps.
{ printf '\377\000\n'; yes ns | head -n 5000000 | tr -d '\n'; printf '\nA\n'; } | "$PROGRAM" > out
expect_text "That isn't a move"
expect_text 'The rope is too short'
expect_text 'Drawn tight:  A'

# A folder is input that can't be read.
status=0
"$PROGRAM" < . > /dev/null 2> out || status=$?
[ $status -eq 2 ] || { echo "expected to exit with 2, but got $status"; exit 1; }
expect_text 'anchor: '
