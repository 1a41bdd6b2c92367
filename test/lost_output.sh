#!/bin/sh
# Runs the built program, $PROGRAM, with nowhere to write its report.
set -eu

[ -w /dev/full ] || { echo "this system has no /dev/full" > "$SKIP_FILE"; exit 0; }

code=0
printf '9\n5\n1\n' | "$PROGRAM" > /dev/full 2> errors || code=$?
[ "$code" -eq 3 ] || { echo "expected exit code 3, but got $code: $(cat errors)"; exit 1; }
