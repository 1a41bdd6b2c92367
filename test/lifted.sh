#!/bin/sh
# Runs the built program, $PROGRAM, on large vocabularies that it judges with the bounds lifted.
set -eu
. "$(dirname "$0")/helpers.sh"

# A million counts that are all within a tenth of each other.
awk 'BEGIN { for (rank = 1; rank <= 1000000; rank++) print 110 - int(rank / 100000) }' > flat
"$PROGRAM" flat > out
grep -q 'once the upper bounds are lifted' out || { echo "flat counts got: $(cat out)"; exit 1; }

expect_estimate() {
  grep -q '^exponent: ' out || { echo "a text got: $(cat out)"; exit 1; }
}

# Lifting narrow bounds has to cost far less than a full search of wide ones. The first run takes
# about a sixth as long as the second.
curve 200000 7e5 > text
narrow=$(microseconds 1 text --max-offset 0.5)
expect_estimate
wide=$(microseconds 1 text --max-offset 1e9 --max-exponent 1e9)
expect_estimate
[ $((narrow * 3)) -lt $((wide * 2)) ] || { echo "narrow: $narrow µs, wide: $wide µs"; exit 1; }
