#!/bin/sh
# Tests the output and exit codes of the built program, $PROGRAM. It runs in an empty folder.
set -eu

# Runs a command, saves what it prints in the files out and err, and checks its exit code.
expect_exit() {
  expected_code=$1
  shift
  code=0
  "$@" > out 2> err || code=$?
  if [ "$code" != "$expected_code" ]; then
    echo "$*: expected exit code $expected_code, but got $code: $(cat err)"
    exit 1
  fi
}

expect_text() {
  grep -qF -- "$2" "$1" || { echo "expected '$2' in $1, but got: $(cat "$1")"; exit 1; }
}

printf 'top: add r1, r1, 1\nblt r1, 9, top\nhalt\n' > loop.s
expect_exit 0 "$PROGRAM" asm loop.s -o loop.bin
"$PROGRAM" list loop.bin > listed.s
expect_exit 0 "$PROGRAM" asm listed.s -o listed.bin
cmp loop.bin listed.bin

# This gets stuck after many rounds, and its steady run would never end.
printf 'top: checkpoint r1\nadd r1, r1, 1\nblt r1, 9000000, top\nspin: jmp spin\n' > spin.s
expect_exit 0 "$PROGRAM" asm spin.s -o spin.bin
expect_exit 3 timeout 20 "$PROGRAM" run spin.bin --as-is
expect_text err 'from instruction 1 '

# This halts on steady power, but each outage loses its count.
printf 'top: checkpoint\nadd r1, r1, 1\nblt r1, 1000, top\nhalt\n' > lost.s
expect_exit 0 "$PROGRAM" asm lost.s -o lost.bin
expect_exit 3 timeout 20 "$PROGRAM" run lost.bin --as-is

expect_exit 2 "$PROGRAM" list missing
expect_text err 'no such file or folder'

# A file that's far too large for an image isn't read to its end.
(head -c 50000000 /dev/zero && touch read_it_all) | expect_exit 2 "$PROGRAM" list /dev/stdin
[ ! -e read_it_all ] || { echo "50 MB were read as an image"; exit 1; }

# An image that's sent down a pipe is the same as one that's saved.
for command in 'asm loop.s' 'rewrite loop.bin'; do
  expect_exit 0 "$PROGRAM" $command -o saved.bin
  for name in /dev/stdout /dev/fd/1 /dev//stdout; do
    "$PROGRAM" $command -o $name 2> err | cmp - saved.bin
    cmp out err  # The report isn't lost.
  done
done

expect_exit 0 "$PROGRAM" --help
expect_text out usage
