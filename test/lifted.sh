#!/bin/sh
# Runs the built program, $PROGRAM, on large vocabularies that it judges with the bounds lifted.
set -eu

# A million counts that are all within a tenth of each other.
awk 'BEGIN { for (rank = 1; rank <= 1000000; rank++) print 110 - int(rank / 100000) }' > flat
"$PROGRAM" flat > out
grep -q 'once the upper bounds are lifted' out || { echo "flat counts got: $(cat out)"; exit 1; }

milliseconds() {
  start=$(date +%s%N)
  "$PROGRAM" text "$@" > out
  grep -q '^exponent: ' out || { echo "a text got: $(cat out)" >&2; exit 1; }
  echo $((($(date +%s%N) - start) / 1000000))
}

# Lifting narrow bounds has to cost far less than a full search of wide ones. The first run takes
# about a sixth as long as the second.
awk 'BEGIN {
  for (rank = 1; rank <= 200000; rank++) printf "%.0f\n", 7e5 / (rank + 2.7) ^ 1.1
}' > text
narrow=$(milliseconds --max-offset 0.5)
wide=$(milliseconds --max-offset 1e9 --max-exponent 1e9)
[ $((narrow * 3)) -lt $((wide * 2)) ] || { echo "narrow: $narrow ms, wide: $wide ms"; exit 1; }
