#!/bin/sh
# Plays the built program, $PROGRAM.
set -eu

expect_text() {
  grep -qF -- "$1" out || { echo "expected '$1', but got: $(tail -n 30 out)"; exit 1; }
}

printf '%s\n' 'field 3' "A B A' B'" 'pull A' moor | "$PROGRAM" > out
expect_text 'The ship comes free.'
expect_text 'MOORED, with 14 fathoms.'

# These make the widest picture and the tallest, with the voyage's longest usual rope, a player's
# field's, and the longest that can be chosen.
hardest='terms 4 free AB or AC or AD or BC or BD or CD stay A or B or C or D'
for pair in ns ew; do
  { echo 'field 12'; yes $pair | head -n 41 | tr -d '\n'; printf '\npull\nmoor\n'; } | "$PROGRAM" > out
  expect_text '82 of 82 fathoms'
  expect_text 'The farmer says no.'

  { echo "$hardest"; yes $pair | head -n 44 | tr -d '\n'; printf '\npull\nmoor\n'; } |
    "$PROGRAM" > out
  expect_text '88 of 88 fathoms'
  expect_text 'The farmer says no.'

  printf '%s\n' 'field 12' 'rope 200' "$(yes $pair | head -n 100 | tr -d '\n')" pull moor |
    "$PROGRAM" > out
  expect_text '200 of 200 fathoms'
  expect_text 'The farmer says no.'
done

# This is the longest canceling that a pull can show.
{ printf 'rope 200\nn'; yes ew | head -n 99 | tr -d '\n'; printf 's\npull\n'; } | "$PROGRAM" > out
expect_text '200 of 200 fathoms'
expect_text 'The ship comes free.'

# A length can have ten million digits.
digits() { yes "$1" | head -n 10000000 | tr -d '\n'; }
{ printf 'rope '; digits 9; printf '\nrope '; digits 0; printf '21\n'; } | "$PROGRAM" > out
expect_text 'The ship carries only 200 fathoms of rope.'
expect_text '0 of 21 fathoms'

# The bosun's longest route is ready within a second.
printf '%s\n' "$hardest" answer | timeout 1 "$PROGRAM" > out
expect_text "The bosun's route takes 58 fathoms."

# Terms can repeat their groups a million times.
{
  printf 'terms 3 free A'; yes ' or BC' | head -n 1000000 | tr -d '\n'
  printf ' stay B'; yes ' or C' | head -n 1000000 | tr -d '\n'
  printf '\nfields\n'
} | "$PROGRAM" > out
expect_text ' 13  3 free A or BC stay B or C'

# An unclear comma is found after a million that are clear.
{ printf 'terms 3 free A'; yes ', or BC' | head -n 1000000 | tr -d '\n'; echo ', A or B'; } |
  "$PROGRAM" > out
expect_text 'A comma there could mean'

# Two moves can have a million "and"s between them.
{ printf 'field 4\nB'; yes ' and' | head -n 1000000 | tr -d '\n'; echo ' C'; } | "$PROGRAM" > out
expect_text 'Windings:     B C'

# The game goes on after bytes that aren't text, and after a route of ten million steps.
{ printf '\377\000\n'; yes ns | head -n 5000000 | tr -d '\n'; printf '\nA\n'; } | "$PROGRAM" > out
expect_text "That isn't a move"
expect_text 'The rope is too short'
expect_text 'Drawn tight:  A'

# A folder is input that can't be read.
status=0
"$PROGRAM" < . > /dev/null 2> out || status=$?
[ $status -eq 2 ] || { echo "expected to exit with 2, but got $status"; exit 1; }
expect_text 'anchor: '
