#!/bin/sh
# Keeps the checkpoints of programs that nearly fill the machine, and of one that runs for long.
set -eu
. "$(dirname "$0")/helpers.sh"
time_limit=60

# Takes the checkpoints to expect, kept and added.
expect_kept() {
  expect_run --keep-checkpoints
  expect_row 'checkpoints kept' "$1"
  expect_row 'checkpoints added' "$2"
}

# Nothing but checkpoints.
build 'for (i = 0; i < 65535; i++) print "checkpoint r" i % 16'
expect_kept 65,535 0

# One for each write, but every other one has a branch that skips it.
build '
  for (i = 0; i < 12000; i++) {
    print "load r1, [" i % 7 "]\nadd r1, r1, 1"
    if (i % 2) print "blt r1, 500, L" i
    print "checkpoint r1, r9\nL" i ": store r1, [" i % 7 "]"
  }'
expect_kept 12,000 6,000

# Fifty million instructions, with a word that's read on one pass in 32.
build '
  print "top: add r1, r1, 1\nand r2, r1, 31\nbne r2, 0, quiet\nload r3, [0]\nstore r3, [1]"
  print "checkpoint r1\nquiet: store r1, [0]\nblt r1, 10000000, top"'
expect_kept 1 0
