#!/bin/sh
# Reorders single stretches that nearly fill the machine, or that wouldn't fit it otherwise.
set -eu
. "$(dirname "$0")/helpers.sh"
time_limit=60

# Takes the number of groups, each of which is to have one checkpoint and no poll.
expect_groups() {
  expect_run --reorder
  expect_row 'checkpoints added' "$1"
  expect_row 'polls added' 0
}

# Groups of 15.
build 'updates(20000)'
expect_groups 1,334

# Two records that may overlap, in groups of 13 and then of 14.
build '
  print "load r2, [0]\nload r3, [1]"
  for (r = 2; r <= 3; r++) for (i = 0; i < 10000; i++) update("r" r " + " i)'
expect_groups 1,485

# A table is copied, and then twenty totals are updated. This should take under ten seconds, and is
# given longer in case the machine is slow or busy.
time_limit=25
build 'for (i = 0; i < 32000; i++) copy(100 + i, 33000 + i); updates(20)'
expect_rewrite --reorder
expect_row 'checkpoints added' 2
expect_row 'saved by reordering' 18
