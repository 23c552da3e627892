#!/bin/sh
# Runs the built program, $PROGRAM, on many seeds and on a large dig.
set -eu

"$PROGRAM" --runs 2000 > out
grep -qx 'Result: 2,000 of 2,000 runs passed' out

"$PROGRAM" --runs 200 --tablets 5 --stranded 1 --finds 200 --links 200 \
  --loss 70 --repeat 100 --delay 10m --crashes 200 --outages 30 > out
grep -qx 'Result: 200 of 200 runs passed' out

"$PROGRAM" --tablets 10 --finds 50000 --links 25000 --duration 8h --crashes 100 --outages 30 > out
grep -q '^Links: 25000 noted, 25000 resolved' out

# In the printed catalog, no permanent number and no provisional number appears twice.
grep '^  #' out > finds
test "$(wc -l < finds)" -eq 50000
test "$(awk '{ print $1 }' finds | sort -u | wc -l)" -eq 50000
test "$(awk '{ print $2 }' finds | sort -u | wc -l)" -eq 50000

# A backlog that takes over 10 minutes to upload isn't taken for a run that's stuck.
"$PROGRAM" --tablets 1 --finds 200000 --links 0 --duration 0s > out
grep -q '^Result: settled by [1-9][0-9]:' out
