#!/bin/sh
# Plays the built program, $PROGRAM.
set -eu

expect_text() {
  grep -qF -- "$1" out || { echo "expected '$1', but got: $(tail -n 30 out)"; exit 1; }
}

printf 'n e s w\n' | "$PROGRAM" > out
expect_text 'Drawn tight:  A'

# The game goes on after bytes that aren't text, and after a route of ten million steps.
{ printf '\377\000\n'; yes ns | head -n 5000000 | tr -d '\n'; printf '\nA\n'; } | "$PROGRAM" > out
expect_text "That isn't a move"
expect_text 'The rope is too short'
expect_text 'Drawn tight:  A'
