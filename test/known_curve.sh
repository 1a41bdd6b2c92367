#!/bin/sh
# Runs the built program, $PROGRAM, on a million words, and checks that it finds their curve.
set -eu
. "$(dirname "$0")/helpers.sh"

expect_line() {
  grep -qxF -- "$1" out || { echo "expected '$1', but got: $(cat out)"; exit 1; }
}

# The rarest word comes first, so the program has to do the ranking.
curve 1000000 1e18 | awk '{ print "w" NR, $0 }' | tac > counts
"$PROGRAM" counts > out
expect_line 'words: 1000000'
expect_line 'exponent: 1.1'
expect_line 'offset: 2.7'
