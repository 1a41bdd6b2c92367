#!/bin/sh
# Runs the built program, $PROGRAM, with --table on large vocabularies.
set -eu
export LC_ALL=C
. "$(dirname "$0")/helpers.sh"

# Most counts are tied, and the lines are in no useful order. No word is valid UTF-8, and every
# tenth has a quote.
text() {
  curve "$1" $((3 * $1)) | awk -v words="$1" '{ counts[NR] = $0 } END {
    for (line = 1; line <= words; line++) {
      rank = 1 + (line * 7919) % words
      quote = line % 10 ? "" : "\""
      printf "%s%x\351 %s\n", quote, (line * 104729) % words, counts[rank]
    }
  }'
}

# The table is cut out as README.md says, and has to be in the order that `sort` gives.
text 1000000 > counts
"$PROGRAM" counts --table > out
sed -n '/^rank[[:blank:]]/,$p' out > table
sort -k2,2nr -k1,1 counts |
  awk '{ if (gsub(/"/, "\"\"", $1)) $1 = "\"" $1 "\""; print NR "\t" $1 "\t" $2 }' > sorted
tail -n +2 table | cut -f 1-3 | cmp - sorted

# A million roundings to two places mostly cancel out.
awk 'NR > 1 { gap += $4 - $3 } END { if (gap * gap > 100 * 100) { print "off by " gap; exit 1 } }' table

# The table may double the time that an ordinary text takes. Here it adds less than a tenth.
text 10000 > counts
plain=$(microseconds 10 counts)
with=$(microseconds 10 counts --table)
[ "$(wc -l < out)" -eq 10006 ] || { echo "a text got: $(head out)"; exit 1; }
[ "$with" -le $((plain * 2)) ] || { echo "plain: $plain µs, with the table: $with µs"; exit 1; }
