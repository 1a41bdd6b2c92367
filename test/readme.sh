#!/bin/sh
# Runs README.md's recipe for counting a text as it's shown, with the built program, $PROGRAM.
set -eu
export LC_ALL=C

recipe=$(grep '< README.md' "$(dirname "$0")/../README.md")
mkdir out
ln -s "$PROGRAM" out/zipf-fit

expect_line() {
  grep -qxF -- "$1" report || { echo "expected '$1', but got: $(cat report)"; exit 1; }
}

printf '92400 de\n69300 \340\n55440 la\n46200 \351t\351\n39600 et\n34650 le\n' |
  awk '{ for (n = 0; n < $1; n++) printf "%s ", $2 }' > README.md
LC_ALL=C.UTF-8 sh -c "$recipe" > report
expect_line 'words: 6'
expect_line 'exponent: 1'
expect_line 'offset: 2'

printf 'le \340 le \340 le un\n' > README.md
LC_ALL=C.UTF-8 sh -c "$recipe" > report
expect_line 'words: 3'
