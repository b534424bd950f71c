#!/bin/sh
# Runs programs that are too long for the machine on the first budget that `run` chooses.
set -eu

# Takes the number of updates, and the options for `run`.
run_updates() {
  awk "BEGIN {
    for (i = 0; i < $1; i++) print \"load r1, [\" i \"]\nadd r1, r1, 1\nstore r1, [\" i \"]\"
    print \"halt\" }" > large.s
  "$PROGRAM" asm large.s -o large.bin
  shift
  code=0
  timeout 60 "$PROGRAM" run large.bin "$@" > out 2>&1 || code=$?
  echo "exit code $code" >> out
  cat out
}

expect_lines() {
  for line; do grep -q "^$line\$" out || { echo "expected: $line"; exit 1; }; done
}

run_updates 14000 --charge 1..400
expect_lines 'exit code 0' 'budget in cycles  *14' 'checkpoints added  *14,000' 'polls added  *0'

# Reordering takes the same budget, and only doubles for itself if there's none.
run_updates 14000 --charge 1..400 --reorder
expect_lines 'exit code 0' 'budget in cycles  *14'
run_updates 20000 --charge 1..400 --reorder
expect_lines 'exit code 0' 'budget in cycles  *28'

# A budget that's given isn't changed.
run_updates 14000 --charge 1..400 --budget 7
expect_lines 'exit code 2' ".* 70000 instructions don't fit the machine.*"

# The size that's named is the one with the longest charge.
run_updates 20000 --charge 1..400
expect_lines 'exit code 2' ".* 80001 instructions don't fit the machine.*"
