#!/bin/sh
# Keeps the checkpoints of programs that nearly fill the machine, and of one that runs for long.
set -eu

# Takes the checkpoints to expect, kept and added, and awk statements that print the program.
check() {
  awk "BEGIN { $3; print \"halt\" }" > large.s
  "$PROGRAM" asm large.s -o large.bin
  timeout 60 "$PROGRAM" run large.bin --keep-checkpoints > out
  cat out
  grep -q "^checkpoints kept  *$1\$" out
  grep -q "^checkpoints added  *$2\$" out
  grep -q 'final memory matches' out
}

# Nothing but checkpoints.
check 65,535 0 'for (i = 0; i < 65535; i++) print "checkpoint r" i % 16'

# One for each write, but every other one has a branch that skips it.
check 12,000 6,000 '
  for (i = 0; i < 12000; i++) {
    print "load r1, [" i % 7 "]\nadd r1, r1, 1"
    if (i % 2) print "blt r1, 500, L" i
    print "checkpoint r1, r9\nL" i ": store r1, [" i % 7 "]"
  }'

# Fifty million instructions, with a word that's read on one pass in 32.
check 1 0 '
  print "top: add r1, r1, 1\nand r2, r1, 31\nbne r2, 0, quiet\nload r3, [0]\nstore r3, [1]"
  print "checkpoint r1\nquiet: store r1, [0]\nblt r1, 10000000, top"'
