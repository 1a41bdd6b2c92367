# Functions that the scripts here share. With no #! line, this file isn't run as a test.

# curve WORDS TOP prints the bare count of each rank, for the exponent 1.1 and the offset 2.7.
curve() {
  awk -v words="$1" -v top="$2" 'BEGIN {
    for (rank = 1; rank <= words; rank++) printf "%.0f\n", top / (rank + 2.7) ^ 1.1
  }'
}

# microseconds RUNS ARGUMENT... prints how long that many runs of $PROGRAM take, and leaves the last
# one's output in the file named out.
microseconds() (
  runs=$1
  shift
  start=$(date +%s%N)
  while [ "$runs" -gt 0 ]; do
    "$PROGRAM" "$@" > out || exit
    runs=$((runs - 1))
  done
  echo $((($(date +%s%N) - start) / 1000))
)
