#!/bin/sh
# Runs programs that are too long for the machine on the first budget that `run` chooses.
set -eu
. "$(dirname "$0")/helpers.sh"
time_limit=120

# Takes the budget that's to be chosen, and the options for `run`.
expect_budget() {
  budget=$1
  shift
  expect_run "$@"
  expect_row 'budget in cycles' "$budget"
}

# Takes the size that's to be named, and the options for `run`.
expect_too_long() {
  size=$1
  shift
  expect_exit 2 run "$@"
  expect_line " $size instructions don't fit the machine"
}

build 'updates(14000)'
expect_budget 14 --charge 1..400
expect_row 'checkpoints added' 14,000
expect_row 'polls added' 0

# It doubles in the same way with checkpoints kept, and stops at the longest charge.
expect_budget 14 --charge 1..400 --keep-checkpoints
expect_budget 13 --charge 1..13

# A budget that's given isn't changed.
expect_too_long 70000 --charge 1..400 --budget 7

# Reordering takes the same budget, and only doubles for itself if there's none.
expect_budget 14 --charge 1..400 --reorder
build 'updates(20000)'
expect_budget 28 --charge 1..400 --reorder

# The size that's named is the one with the longest charge.
expect_too_long 80001 --charge 1..2147483647
build 'updates(20); for (i = 60; i < 65534; i++) print "halt"'
expect_too_long 65537 --charge 1..400 --reorder

# These fit on a budget of 200 if they're reordered, but need 400 if they aren't.
build 'for (i = 0; i < 200; i++) copy(i, i); for (i = 0; i < 64700; i++) print "add r2, r2, 1"'
expect_run --reorder --budget 200
expect_budget 400 --reorder
