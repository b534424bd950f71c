#!/bin/bash
# Reordering a stretch that nearly fills the machine has to take seconds, whatever its loads and
# stores are. These have regions of thousands of accesses. They're compared with one that has none,
# and needs a quarter of the work because fewer arrangements are tried.
set -eu
TIMEFORMAT=%3U

# Takes awk statements that print the program, and prints the processor's time in milliseconds.
measure() {
  awk "function update(word) { print \"load r1, [\" word \"]\nadd r1, r1, 1\nstore r1, [\" word \"]\" }
    function copy(from, to) { print \"load r1, [\" from \"]\nstore r1, [\" to \"]\" }
    BEGIN { $1; print \"halt\" }" > large.s
  "$PROGRAM" asm large.s -o large.bin
  { time "$PROGRAM" rewrite large.bin --reorder -o safe.bin > out; } 2> seconds
  echo $((10#$(tr -d '.,' < seconds)))
}

usual=$(measure 'for (i = 0; i < 21000; i++) update(i)')
echo "updates: $usual ms"

# Takes a name, and the statements that go ahead of twenty updates.
check() {
  taken=$(measure "$2; for (i = 0; i < 20; i++) update(i)")
  echo "$1: $taken ms"
  grep -q '^checkpoints added  *2$' out
  [ "$taken" -lt $((12 * usual)) ] || { echo "that's over twelve times as long"; exit 1; }
}

check 'scattered words, among those that are written' '
  for (i = 0; i < 32000; i++) copy(100 + 2 * (i * 7919 % 32000), 101 + 2 * i)'

check 'words that are written, and only then read' '
  for (i = 0; i < 32000; i++) print "store r1, [" 100 + i "]\nload r1, [" 100 + i "]"'

check 'addresses that are only known within bounds' '
  print "sense r2, 0\nand r2, r2, 3"
  for (i = 0; i < 32000; i++) copy("r2 + " 100 + i, "r2 + " 33000 + i)'

# Thousands of branches are slow to rewrite, so the stretches beside them mustn't each do it again.
stretches='for (j = 0; j < 3; j++) { update(50000 + k++); update(50000 + k++); print "jmp M" k "\nM" k ":" }'
taken=$(measure "$stretches"'
  for (i = 0; i < 10000; i++) {
    print "sense r2, 1\nblt r2, 9, A" i "\nload r1, [" i "]\nA" i ":"
    print "sense r2, 2\nblt r2, 9, B" i "\nstore r1, [" 20000 + i "]\nB" i ":"
  }
'"$stretches")
echo "stretches beside thousands of branches: $taken ms"
grep -q '^saved by reordering  *6$' out
[ "$taken" -lt $((12 * usual)) ] || { echo "that's over twelve times as long"; exit 1; }
