#!/bin/sh
# Reorders and runs single stretches of 20,000 updates, which wouldn't fit the machine otherwise.
set -eu

# Takes the checkpoints to expect, and awk statements that print the program.
check() {
  awk "function update(word) { print \"load r1, [\" word \"]\nadd r1, r1, 1\nstore r1, [\" word \"]\" }
    BEGIN { $2; print \"halt\" }" > large.s
  "$PROGRAM" asm large.s -o large.bin
  timeout 60 "$PROGRAM" run large.bin --reorder > out
  cat out
  grep -q "^checkpoints added  *$1\$" out
  grep -q '^polls added  *0$' out
  grep -q 'final memory matches' out
}

# Groups of 15.
check 1,334 'for (i = 0; i < 20000; i++) update(i)'

# Two records that may overlap, in groups of 13 and then of 14.
check 1,485 '
  print "load r2, [0]\nload r3, [1]"
  for (r = 2; r <= 3; r++) for (i = 0; i < 10000; i++) update("r" r " + " i)'
