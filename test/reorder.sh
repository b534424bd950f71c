#!/bin/sh
# Reorders single stretches that nearly fill the machine, or that wouldn't fit it otherwise.
set -eu

# Takes the checkpoints to expect, and awk statements that print the program.
check() {
  awk "function update(word) { print \"load r1, [\" word \"]\nadd r1, r1, 1\nstore r1, [\" word \"]\" }
    BEGIN { $2; print \"halt\" }" > large.s
  "$PROGRAM" asm large.s -o large.bin
  timeout 60 "$PROGRAM" run large.bin --reorder > out
  cat out
  grep -q "^checkpoints added  *$1\$" out
  grep -q '^polls added  *0$' out
  grep -q 'final memory matches' out
}

# Groups of 15.
check 1,334 'for (i = 0; i < 20000; i++) update(i)'

# Two records that may overlap, in groups of 13 and then of 14.
check 1,485 '
  print "load r2, [0]\nload r3, [1]"
  for (r = 2; r <= 3; r++) for (i = 0; i < 10000; i++) update("r" r " + " i)'

# A table is copied, and then twenty totals are updated. This should take under ten seconds, and is
# given longer in case the machine is slow or busy.
awk 'BEGIN {
  for (i = 0; i < 32000; i++) print "load r1, [" 100 + i "]\nstore r1, [" 33000 + i "]"
  for (i = 0; i < 20; i++) print "load r1, [" i "]\nadd r1, r1, 1\nstore r1, [" i "]"
  print "halt" }' > copy.s
"$PROGRAM" asm copy.s -o copy.bin
timeout 25 "$PROGRAM" rewrite copy.bin --reorder -o safe.bin > out
cat out
grep -q '^checkpoints added  *2$' out
grep -q '^saved by reordering  *18$' out
