#!/bin/bash
# Reordering a stretch that nearly fills the machine has to take seconds, whatever its loads and
# stores are. These have regions of thousands of accesses. They're compared with one that has none,
# and needs a quarter of the work because fewer arrangements are tried.
set -eu
. "$(dirname "$0")/helpers.sh"
TIMEFORMAT=%3U

# Takes a name for the program, reorders it, and sets `taken` to the processor's time in milliseconds.
measure() {
  { time expect_rewrite --reorder; } 2> seconds
  taken=$((10#$(tr -d '.,' < seconds)))
  echo "$1: $taken ms"
}

build 'updates(21000)'
measure updates
usual=$taken

expect_in_time() {
  measure "$1"
  [ "$taken" -lt $((12 * usual)) ] || { echo "that's over twelve times as long"; exit 1; }
}

build 'for (i = 0; i < 32000; i++) copy(100 + 2 * (i * 7919 % 32000), 101 + 2 * i); updates(20)'
expect_in_time 'scattered words, among those that are written'
expect_row 'checkpoints added' 2

build '
  for (i = 0; i < 32000; i++) print "store r1, [" 100 + i "]\nload r1, [" 100 + i "]"
  updates(20)'
expect_in_time 'words that are written, and only then read'
expect_row 'checkpoints added' 2

build '
  print "sense r2, 0\nand r2, r2, 3"
  for (i = 0; i < 32000; i++) copy("r2 + " 100 + i, "r2 + " 33000 + i)
  updates(20)'
expect_in_time 'addresses that are only known within bounds'
expect_row 'checkpoints added' 2

# Thousands of branches are slow to rewrite, so the stretches beside them mustn't each do it again.
stretches='for (j = 0; j < 3; j++) { update(50000 + k++); update(50000 + k++); print "jmp M" k "\nM" k ":" }'
build "$stretches"'
  for (i = 0; i < 10000; i++) {
    print "sense r2, 1\nblt r2, 9, A" i "\nload r1, [" i "]\nA" i ":"
    print "sense r2, 2\nblt r2, 9, B" i "\nstore r1, [" 20000 + i "]\nB" i ":"
  }
'"$stretches"
expect_in_time 'stretches beside thousands of branches'
expect_row 'saved by reordering' 6
