#!/bin/sh
# Plays scripts of about 100,000 steps through the built program, $PROGRAM. Each takes a second or
# two, and would take minutes if a step's time grew with the size of the dig.
set -eu

# Prints some lines over and over, until there are this many.
steps() { yes "$2" | head -n "$1"; }

# Plays standard input, and checks the last line that it prints.
play() {
  cat > dig.txt
  timeout 60 "$PROGRAM" --script dig.txt > out
  test "$(grep -c refused out)" = 0
  test "$(tail -n 1 out)" = "$1"
}

steps 100000 'find T3 shard
settle' | play 'settled with 50,000 entries'

for node in registrar T1; do
  {
    steps 50000 'find T1 shard'
    echo settle
    steps 50000 "crash $node
restart $node"
    echo settle
  } | play 'settled with 50,000 entries'
done

# Each cut loses a whole page, which has the tablet's own note in it.
{
  steps 30000 'find T2 shard'
  printf 'sync T2\nfind T2 coin\nsend T2\ndeliver m1\n'
  steps 300 'find T1 shard'
  printf 'sync T1\ndeliver m1\n'
  steps 70000 'deliver m3 cut 0
restart T2'
  echo 'deliver m3'
} | play 'T2 has 30,256 entries'

# Every answer is full, and any of them may yet be delivered.
{
  steps 300 'find T1 shard'
  printf 'send T2\nsync T1\n'
  steps 100000 'deliver m1'
  echo 'deliver m100001'
} | play 'T2 has 256 entries'

# Every request is full too.
{
  steps 40 'find T1 shard'
  steps 100000 'send T1'
  echo 'deliver m1'
} | play 'm100001: registrar -> T1: 32 entries after 0'

# Each undo has more notes behind it that were taken back already.
{
  steps 50000 'find T1 shard'
  steps 50000 'undo T1'
  echo settle
} | play 'settled with 0 entries'

# Two notes are waiting, with a long gap of notes that were taken back between them.
for step in 'send T1' 'show T1' 'crash T1
restart T1'; do
  {
    echo 'find T1 jar'
    steps 50000 'find T1 slip
undo T1'
    echo 'find T1 lid'
    steps 50000 "$step"
    echo settle
  } | play 'settled with 2 entries'
done

# Each cut loses the tablet's last note, which has many before it, and one that was taken back.
{
  printf 'find T1 slip\nundo T1\n'
  steps 50000 'find T1 shard'
  printf 'sync T1\nfind T1 lid\nsend T1\ndeliver m1\n'
  steps 50000 'deliver m2 cut 0
restart T1'
  echo 'deliver m2'
} | play 'T1 has 50,001 entries'

# Each undo has more requests behind it, and none of them carried its note.
{
  steps 99999 'send T1
find T1 slip
undo T1'
  echo settle
} | play 'settled with 0 entries'

# One `show` has to tell, for each of many links, whether it can ever resolve.
{
  printf 'find T2 slip\nundo T2\nlink T2 T3-1 joins T3-2\n'
  steps 99999 'link T1 T3-1 joins T2-1
link T1 T3-1 joins T2-2
link T1 T2-3 joins T3-1'
  printf 'settle\nshow T1\nsettle\n'
} | play 'settled with 100,000 entries'
for status in 'but T2-1 was taken back' 'but T2-2 is a link' 'waiting for T2-3'; do
  test "$(grep -c "PENDING, $status" out)" = 33333
done
