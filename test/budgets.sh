#!/bin/sh
# Runs programs that are too long for the machine on the first budget that `run` chooses.
set -eu

# Takes the options for `run`.
run_large() {
  "$PROGRAM" asm large.s -o large.bin
  code=0
  timeout 120 "$PROGRAM" run large.bin "$@" > out 2>&1 || code=$?
  echo "exit code $code" >> out
  cat out
}

# Takes the number of updates as well.
run_updates() {
  awk "BEGIN {
    for (i = 0; i < $1; i++) print \"load r1, [\" i \"]\nadd r1, r1, 1\nstore r1, [\" i \"]\"
    print \"halt\" }" > large.s
  shift
  run_large "$@"
}

expect_lines() {
  for line; do grep -q "^$line\$" out || { echo "expected: $line"; exit 1; }; done
}

run_updates 14000 --charge 1..400
expect_lines 'exit code 0' 'budget in cycles  *14' 'checkpoints added  *14,000' 'polls added  *0'

# It doubles in the same way with checkpoints kept, and stops at the longest charge.
run_updates 14000 --charge 1..400 --keep-checkpoints
expect_lines 'exit code 0' 'budget in cycles  *14'
run_updates 14000 --charge 1..13
expect_lines 'exit code 0' 'budget in cycles  *13'

# Reordering takes the same budget, and only doubles for itself if there's none.
run_updates 14000 --charge 1..400 --reorder
expect_lines 'exit code 0' 'budget in cycles  *14'
run_updates 20000 --charge 1..400 --reorder
expect_lines 'exit code 0' 'budget in cycles  *28'

# A budget that's given isn't changed.
run_updates 14000 --charge 1..400 --budget 7
expect_lines 'exit code 2' ".* 70000 instructions don't fit the machine.*"

# The size that's named is the one with the longest charge.
run_updates 20000 --charge 1..2147483647
expect_lines 'exit code 2' ".* 80001 instructions don't fit the machine.*"
awk 'BEGIN {
  for (i = 0; i < 20; i++) print "load r1, [" i "]\nadd r1, r1, 1\nstore r1, [" i "]"
  for (i = 60; i < 65535; i++) print "halt" }' > large.s
run_large --charge 1..400 --reorder
expect_lines 'exit code 2' ".* 65537 instructions don't fit the machine.*"

# These fit on a budget of 200 if they're reordered, but need 400 if they aren't.
awk 'BEGIN {
  for (i = 0; i < 200; i++) print "load r1, [" i "]\nstore r1, [" i "]"
  for (i = 0; i < 64700; i++) print "add r2, r2, 1"
  print "halt" }' > large.s
run_large --reorder --budget 200
expect_lines 'exit code 0'
run_large --reorder
expect_lines 'exit code 0' 'budget in cycles  *400'
