#!/bin/sh
# Runs the built program, $PROGRAM, in an empty folder.
set -eu

"$PROGRAM" --seed 5 > first
"$PROGRAM" --seed 5 > second
cmp first second
test "$(grep -c '^  #' first)" = 20
grep -q '^Result: settled' first

code=0
"$PROGRAM" --tablets 0 2> err || code=$?
test "$code" = 2
grep -q -- --tablets err

# A report that can't be written isn't a run that failed.
echo "find T1 coin" > dig.txt
for options in "" --trace "--runs 2" "--script dig.txt"; do
  code=0
  "$PROGRAM" $options > /dev/full 2> err || code=$?
  test "$code" = 3
  grep -q 'output was lost' err
done

# A script's output is lost too if its reader goes away.
yes 'show T1' | head -n 100000 > dig.txt
{ "$PROGRAM" --script dig.txt 2> err || echo $? > code; } | head -n 1 > out
test "$(cat code)" = 3
grep -q 'output was lost' err
