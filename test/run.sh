#!/bin/sh
# Runs the built program, $PROGRAM, on a large vocabulary whose curve is known.
set -eu

expect_line() {
  grep -qxF -- "$1" out || { echo "expected '$1', but got: $(cat out)"; exit 1; }
}

# The rarest word comes first, so the program has to do the ranking.
awk 'BEGIN {
  for (rank = 1000000; rank >= 1; rank--) printf "w%d %.0f\n", rank, 1e18 / (rank + 2.7) ^ 1.1
}' > counts
"$PROGRAM" counts > out
expect_line 'words: 1000000'
expect_line 'exponent: 1.1'
expect_line 'offset: 2.7'
