#!/bin/sh
# Runs the built program, $PROGRAM, with --intervals on large vocabularies.
set -eu

curve() {
  awk -v words="$1" -v top="$2" 'BEGIN {
    for (rank = 1; rank <= words; rank++) printf "%.0f\n", top / (rank + 2.7) ^ 1.1
  }'
}

# The intervals have to hold the curve's own parameters, and stay clear of the bounds.
curve 1000000 1e11 > counts
"$PROGRAM" counts --min-rank 11 --intervals > out
awk '
  $0 == "ranks: 11 to 1000000" { found++ }
  /^exponent interval: / && 1.099 < $3 && $3 < 1.1 && 1.1 < $5 && $5 < 1.101 { found++ }
  /^offset interval: / && 2.69 < $3 && $3 < 2.7 && 2.7 < $5 && $5 < 2.71 { found++ }
  END { exit found != 3 }
' out || { echo "a million words got: $(cat out)"; exit 1; }

milliseconds() {
  start=$(date +%s%N)
  for _ in 1 2 3 4 5 6 7 8 9 10; do "$PROGRAM" text "$@" > out; done
  echo $((($(date +%s%N) - start) / 1000000))
}

# Intervals may triple the time that an ordinary text takes. Here they add about a tenth.
curve 10000 3e4 > text
plain=$(milliseconds)
with=$(milliseconds --intervals)
grep -q '^offset interval: ' out || { echo "a text got: $(cat out)"; exit 1; }
[ "$with" -le $((plain * 3)) ] || { echo "plain: $plain ms, with intervals: $with ms"; exit 1; }

nanoseconds() {
  start=$(date +%s%N)
  "$PROGRAM" text "$@" > out
  echo $(($(date +%s%N) - start))
}

# Looking for a pair on a bound may add a half to the time of a fit. For a text as short as this
# it adds about a tenth, and intervals add over a half, so it has to be clearly the quicker. Other
# work can double a run's time, so the two take turns, and most turns decide.
curve 500 400 > text
wins=0
for _ in $(seq 100); do
  if [ $(($(nanoseconds) * 10)) -le $(($(nanoseconds --intervals) * 9)) ]; then wins=$((wins + 1)); fi
done
grep -q '^offset interval: ' out || { echo "a short text got: $(cat out)"; exit 1; }
[ "$wins" -ge 50 ] || { echo "a plain fit was clearly quicker in only $wins turns of 100"; exit 1; }
