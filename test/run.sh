#!/bin/sh
# Plays the built program, $PROGRAM, through a pipe. It runs in an empty folder.
set -eu

expect_text() {
  grep -qF -- "$2" "$1" || { echo "expected '$2' in $1, but got: $(cat "$1")"; exit 1; }
}

printf 'hear B\n\377\376\nquit\nhear A\n' | "$PROGRAM" --coast 1 > out
expect_text out 'Captain Voss'
expect_text out 'This was coast 1.'
if grep -q 'Nan Tolley' out; then echo 'it read on after quit'; exit 1; fi

"$PROGRAM" --help > out
expect_text out '--coast NUMBER'
