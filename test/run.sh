#!/bin/sh
# Runs the built program, $PROGRAM, in an empty folder.
set -eu

"$PROGRAM" --seed 5 > first
"$PROGRAM" --seed 5 > second
cmp first second
test "$(grep -c '^  #' first)" = 20
grep -q '^Result: settled' first

code=0
"$PROGRAM" --tablets 0 2> err || code=$?
test "$code" = 2
grep -q -- --tablets err

# A report that can't be written isn't a run that failed.
for options in "" --trace "--runs 2"; do
  code=0
  "$PROGRAM" $options > /dev/full 2> err || code=$?
  test "$code" = 3
  grep -q 'output was lost' err
done
