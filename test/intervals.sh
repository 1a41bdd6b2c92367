#!/bin/sh
# Runs the built program, $PROGRAM, with --intervals on large vocabularies.
set -eu
. "$(dirname "$0")/helpers.sh"

# The intervals have to hold the curve's own parameters, and stay clear of the bounds.
curve 1000000 1e11 > counts
"$PROGRAM" counts --min-rank 11 --intervals > out
awk '
  $0 == "ranks: 11 to 1000000" { found++ }
  /^exponent interval: / && 1.099 < $3 && $3 < 1.1 && 1.1 < $5 && $5 < 1.101 { found++ }
  /^offset interval: / && 2.69 < $3 && $3 < 2.7 && 2.7 < $5 && $5 < 2.71 { found++ }
  END { exit found != 3 }
' out || { echo "a million words got: $(cat out)"; exit 1; }

# Intervals may triple the time that an ordinary text takes. Here they add about a tenth.
curve 10000 3e4 > text
plain=$(microseconds 10 text)
with=$(microseconds 10 text --intervals)
grep -q '^offset interval: ' out || { echo "a text got: $(cat out)"; exit 1; }
[ "$with" -le $((plain * 3)) ] || { echo "plain: $plain µs, with intervals: $with µs"; exit 1; }

# Looking for a pair on a bound may add a half to the time of a fit. For a text as short as this
# it adds about a tenth, and intervals add over a half, so it has to be clearly the quicker. Other
# work can double a run's time, so the two take turns, and most turns decide.
curve 500 400 > text
wins=0
for _ in $(seq 100); do
  plain=$(microseconds 1 text)
  with=$(microseconds 1 text --intervals)
  if [ $((plain * 10)) -le $((with * 9)) ]; then wins=$((wins + 1)); fi
done
grep -q '^offset interval: ' out || { echo "a short text got: $(cat out)"; exit 1; }
[ "$wins" -ge 50 ] || { echo "a plain fit was clearly quicker in only $wins turns of 100"; exit 1; }
