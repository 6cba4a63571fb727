#!/bin/sh
# Plays the built program, $PROGRAM, through a pipe.
set -eu

expect_text() {
  grep -qF -- "$2" "$1" || { echo "expected '$2' in $1, but got: $(cat "$1")"; exit 1; }
}

yes fly | head -n 19 | "$PROGRAM" --seed 7 > silent
expect_text silent 'Flight 12 of 12'
expect_text silent 'The season is over'

printf '\377\376\r\nfly' | "$PROGRAM" > damaged
expect_text damaged "Nell doesn't follow"
expect_text damaged 'Flight 1 of 12'
