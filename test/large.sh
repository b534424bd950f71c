#!/bin/sh
# Rewrites and runs programs that nearly fill the machine, with long regions, many hazards or many
# loops. Any options are passed on to `run`, as slow/large.sh does with --reorder.
set -eu
. "$(dirname "$0")/helpers.sh"

echo 'a hazard at every store'
build 'for (i = 0; i < 16000; i++) update(i % 7)'
expect_run "$@"

echo 'one region with no hazard'
build 'for (i = 0; i < 32000; i++) copy(i * 7919 % 32000, 32000 + i)'
expect_run "$@"

echo 'words that are written, and only then read'
build '
  for (i = 0; i < 32000; i++) print "store r1, [" i * 7919 % 32000 "]\nload r1, [" i * 7919 % 32000 "]"'
expect_run "$@"

echo 'many loops'
build '
  for (i = 0; i < 9000; i++)
    print "mov r1, 0\nL" i ": load r2, [r1 + " 4 * i "]\nstore r1, [r1 + " 4 * i + 4 "]\n" \
      "add r1, r1, 1\nblt r1, 4, L" i'
expect_run "$@"

echo 'deeply nested loops'
build '
  for (i = 0; i < 10000; i++) print "L" i ": load r2, [" i "]\nadd r1, r1, 1"
  for (i = 9999; i >= 0; i--) print "store r1, [" i "]\nblt r1, 100000, L" i'
expect_run "$@"
