#!/bin/sh
# Long runs of the built program, $PROGRAM, in which no node stalls for long. Each takes seconds, and
# would take minutes if its time grew with the square of its length.
set -eu
ulimit -t 60

# Runs a scenario, and checks its exit code and the checksum and size of its whole report.
expect_report() {
  expected="$1 $2"
  shift 2
  code=0
  "$PROGRAM" "$@" > out || code=$?
  found="$code $(cksum < out)"
  [ "$found" = "$expected" ] || { echo "$*: expected '$expected', but got '$found'"; exit 1; }
}

# Voter 0 finalizes blocks that the others don't have yet.
expect_report 0 '1069868052 23445045' --weights 10,1,1 --block-interval 1 --loss 30 --ticks 200000

# The history splits early on, and both honest voters keep finalizing their own branches.
expect_report 1 '1869577726 6525209' --ticks 200000 --double-voters 2-6 --tactic scatter

# The same with three branches.
expect_report 1 '2841218997 3243281' --ticks 100000 --voters 12 --double-voters 3-11 --tactic scatter
