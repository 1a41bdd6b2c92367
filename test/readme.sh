#!/bin/sh
# Runs all of README.md's commands as they're shown, in several locales, with the built program,
# $PROGRAM.
set -eu
export LC_ALL=C

fail() {
  echo "$1, in the locale $locale, from:"
  cat "$block" output
  exit 1
}

# Each indented block goes in a file of its own, and a prompt starts a new one. Their names sort in
# the page's order, since one example makes the text that the next one counts.
mkdir blocks out locales
awk '
  /^    \$ / { inside = 0; gap = "" }
  /^    / && !inside { file = sprintf("blocks/%02d", ++n); inside = 1 }
  /^    / { print gap substr($0, 5) > file; gap = ""; next }
  /^$/ { if (inside) gap = "\n"; next }
  { inside = 0; gap = "" }
' "$(dirname "$0")/../README.md"

# The program keeps what it's piped, so that a recipe's counts can be checked.
printf '#!/bin/sh\ntee piped.$$ | "$PROGRAM" "$@"\n' > out/zipf-fit
chmod +x out/zipf-fit

# A locale that's missing would quietly act as C, so French ones are made here if they can be.
locales='C C.UTF-8'
for encoding in UTF-8 ISO-8859-1; do
  if localedef -i fr_FR -f "$encoding" "locales/fr_FR.$encoding" 2> /dev/null; then
    locales="$locales fr_FR.$encoding"
  fi
done

# Each NAME.counts has a count and a word on each line, and NAME.text is a text that has them.
write_text() {
  printf "$2" > "$1.counts"
  awk '{ for (n = 0; n < $1; n++) printf "%s ", $2 }' "$1.counts" > "$1.text"
}

write_text latin1 '92400 de\n69300 \340\n55440 la\n46200 \351t\351\n39600 et\n34650 le\n'
write_text utf8 '92400 de\n69300 à\n55440 la\n46200 été\n39600 et\n34650 le\n'
printf '3 le\n2 \340\n1 un\n' > short.counts
printf 'le \340 le \340 le un\n' > short.text

# This one has every byte but whitespace: alone, inside a word, and after a UTF-8 character's first.
printf '\n ' > bytes.text
for byte in $(seq 0 8) $(seq 14 31) $(seq 33 255); do
  code=$(printf '\\%03o' "$byte")
  printf "$code a${code}z\t\303$code\r\n$code\f\va${code}z  $code\n\n" >> bytes.text
  printf "3 $code\n2 a${code}z\n1 \303$code\n" >> bytes.counts
done

run() {
  rm -f piped.* table.tsv
  LOCPATH="$PWD/locales" LC_ALL=$locale sh -c "$1" < /dev/null > output 2>&1
}

check_example() {
  run "$command" || fail "it failed"
  tail -n +2 "$block" | cmp -s - output || fail "the output isn't as shown"
}

check_counting() {
  for name in text.txt first.txt second.txt; do cp "$1.text" "$name"; done

  # A recipe that fits the first 200 ranks refuses the texts that have fewer, after counting them.
  run "$command" || grep -q 'past the last word' output || fail "$1.text failed"
  sort "$1.counts" > due
  for piped in piped.*; do
    sed 's/^ *//' "$piped" | sort | cmp -s - due || fail "$1.text was miscounted"
  done

  if [ "$1" = latin1 ] && ! grep -q -- --max-rank "$block"; then
    printf 'words: 6\nexponent: 1\noffset: 2\nlog-likelihood: -585235.7747\n' | cmp -s - output ||
      fail "$1.text got the wrong fit"
  fi
}

check_saving() {
  sed 's/^\([0-9]*\) \(.*\)/\2 \1/' "$1.counts" > counts.txt
  run "$command" || fail "$1.counts failed"
  "$PROGRAM" --table counts.txt | tail -n "$(($(wc -l < counts.txt) + 1))" | cmp -s - table.tsv ||
    fail "the table of $1.counts wasn't saved whole"
}

for locale in $locales; do
  for block in blocks/*; do
    # A block that starts with a prompt has one command, and shows its output.
    prompted=$(sed -n '1s/^\$ //p' "$block")
    command=${prompted:-$(cat "$block")}
    [ -z "$prompted" ] || check_example
    case $command in
      *--count-first*) for text in latin1 utf8 short bytes; do check_counting "$text"; done ;;
      *table.tsv*) for text in latin1 utf8 short bytes; do check_saving "$text"; done ;;
      *) [ -n "$prompted" ] || fail "this script has no check for a block" ;;
    esac
  done
done
