#!/bin/sh
# Rewrites and runs programs that nearly fill the machine, with long regions, many hazards or many loops.
set -eu
options=$*  # slow/large.sh passes --reorder.

# Takes a name, and awk statements that print the program.
check() {
  echo "$1"
  awk "BEGIN { $2; print \"halt\" }" > large.s
  "$PROGRAM" asm large.s -o large.bin
  "$PROGRAM" run large.bin $options > out
  grep -q 'final memory matches' out
}

check 'a hazard at every store' '
  for (i = 0; i < 16000; i++) print "load r1, [" i % 7 "]\nadd r1, r1, 1\nstore r1, [" i % 7 "]"'

check 'one region with no hazard' '
  for (i = 0; i < 32000; i++) print "load r1, [" i * 7919 % 32000 "]\nstore r1, [" 32000 + i "]"'

check 'words that are written, and only then read' '
  for (i = 0; i < 32000; i++) print "store r1, [" i * 7919 % 32000 "]\nload r1, [" i * 7919 % 32000 "]"'

check 'many loops' '
  for (i = 0; i < 9000; i++)
    print "mov r1, 0\nL" i ": load r2, [r1 + " 4 * i "]\nstore r1, [r1 + " 4 * i + 4 "]\n" \
      "add r1, r1, 1\nblt r1, 4, L" i'

check 'deeply nested loops' '
  for (i = 0; i < 10000; i++) print "L" i ": load r2, [" i "]\nadd r1, r1, 1"
  for (i = 9999; i >= 0; i--) print "store r1, [" i "]\nblt r1, 100000, L" i'
