#!/bin/sh
# Runs the built program, $PROGRAM, on large and long scenarios.
set -eu

# Runs a scenario, checks its exit code, and saves what it prints in the file out.
expect_exit() {
  expected_code=$1
  shift
  code=0
  "$PROGRAM" "$@" > out 2> err || code=$?
  if [ "$code" != "$expected_code" ]; then
    echo "$*: expected exit code $expected_code, but got $code: $(cat err)"
    exit 1
  fi
}

# Checks that there's one path, and that every honest voter has finalized a block past this one.
expect_agreement_past() {
  grep -qxF 'All finalized blocks lie on one path.' out
  lowest=$(sed -n 's/.*finalized #\([0-9]*\), .*/\1/p' out | sort -n | head -n 1)
  [ "$lowest" -gt "$1" ] || { echo "expected every voter to pass #$1, but one is at #$lowest"; exit 1; }
}

# Checks that what was printed has this line.
expect_line() {
  grep -qxF "$1" out || { echo "expected '$1', but the output ends with: $(tail -n 5 out)"; exit 1; }
}

# With no --forks, block n is written at tick 4n.
expect_exit 0 --ticks 200000 --forks 0 --record run.log
expect_agreement_past 49950
finalized=$(sed -n 's/^Blocks: 50000 written, \([0-9]*\) finalized.$/\1/p' out)

# Its audit agrees, and is the same with the lines backward and each one twice.
expect_exit 0 --audit run.log
expect_line "Blocks: 50000 known, $finalized finalized."
expect_line 'Blamed weight: 0 of 7, which is under a third.'
mv out audit
{ head -n 1 run.log; sed 1d run.log | sort -r | sed p; } | expect_exit 0 --audit -
cmp out audit

expect_exit 0 --voters 200 --ticks 400 --forks 0 --double-voters 0-65 --tactic scatter --loss 10
expect_agreement_past 50

# The most voters that a run may have.
expect_exit 0 --voters 1000 --ticks 40 --forks 0 --record run.log
expect_agreement_past 0
expect_exit 0 --audit run.log
expect_line 'Blamed weight: 0 of 1000, which is under a third.'
expect_exit 0 --audit run.log --since 2
expect_line 'Blamed weight since round 2: 0 of 1000, which is under a third.'
expect_exit 2 --voters 10000

# An even split stalls for thousands of blocks, and a minority misses a thousand rounds.
expect_exit 0 --ticks 20300 --forks 0 --partition 0-20000:0-2/3-6
expect_agreement_past 5000
expect_exit 0 --ticks 20300 --forks 0 --partition 0-20000:0-4/5-6
expect_agreement_past 5000

# Voter 3 misses 25,000 rounds. Then voter 0 leaves, so block 101 needs voter 3's votes.
expect_exit 0 --voters 4 --delay 1 --forks 0 --block-interval 1000 --ticks 101100 \
  --partition 0-100000:0-2/3 --partition 100010-200000:0/1-3
grep -qF '3       1  finalized #101, and is in round 25276' out

expect_exit 1 --ticks 20000 --double-voters 4-6 --partition 0-20000:0-1/2-3
grep -q '^CONFLICT' out

# The audit has to compare two branches that split long ago, in every round. With five liars, their
# double votes alone back every block.
for split in '3 4-6 0-1/2-3' '5 2-6 0/1'; do
  set -- $split
  liar_count=$1
  expect_exit 1 --ticks 200000 --double-voters "$2" --partition "0-200000:$3" --record run.log
  expect_exit 1 --audit run.log
  expect_line "Blamed weight: $liar_count of 7, which is a third or more."
  expect_line '    0       1  is not blamed'

  # The liars keep offending, and can't be excused even from beyond the last round.
  expect_exit 1 --audit run.log --since 5000
  expect_line 'Nobody is excused, because finalized blocks conflict.'
  expect_line "Blamed weight since round 1: $liar_count of 7, which is a third or more."
  grep -qF '6       1  cast a double prevote in round 5000:' out
  expect_exit 1 --audit run.log --since 9223372036854775807
  expect_line "Blamed weight since round 1: $liar_count of 7, which is a third or more."
  expect_line '    0       1  is not blamed'
done

expect_exit 2 --double-voters 7
expect_exit 2 --audit .
expect_exit 3 --record .
expect_line 'All finalized blocks lie on one path.'

# Output that's lost isn't reported as success. Not every system has a device that's always full.
if [ -c /dev/full ]; then
  code=0
  "$PROGRAM" > /dev/full 2> err || code=$?
  [ "$code" = 3 ] || { echo "expected exit code 3 for lost output, but got $code"; exit 1; }
  code=0
  echo 'weights 1' | "$PROGRAM" --audit - > /dev/full 2> err || code=$?
  [ "$code" = 3 ] || { echo "expected exit code 3 for a lost audit, but got $code"; exit 1; }
fi
