# Builds large programs, gives them to the built tool and checks what it says. The other scripts read
# this file, and it isn't a test itself.

# These print lines of assembly.
awk_functions='
  function update(word) { print "load r1, [" word "]\nadd r1, r1, 1\nstore r1, [" word "]" }
  function updates(count,  word) { for (word = 0; word < count; word++) update(word) }
  function copy(from, to) { print "load r1, [" from "]\nstore r1, [" to "]" }'

# Takes awk statements that print a program. It adds a halt, and assembles that as large.bin.
build() {
  awk "$awk_functions BEGIN { $1; print \"halt\" }" > large.s
  "$PROGRAM" asm large.s -o large.bin
}

# The seconds that each command may take. A script sets this if it wants a limit.
time_limit=0

# Takes the exit code to expect, a command and its options, and runs that on large.bin. What it
# prints is shown, and is kept in the file out.
expect_exit() {
  expected_code=$1 command=$2
  shift 2
  code=0
  timeout "$time_limit" "$PROGRAM" "$command" large.bin "$@" > out 2>&1 || code=$?
  cat out
  [ "$code" = "$expected_code" ] || { echo "expected exit code $expected_code, not $code"; exit 1; }
}

# Takes a pattern, which a line of the last command's output has to match.
expect_line() { grep -q "$1" out || { echo "expected: $1"; exit 1; }; }

# Takes the title of a row in the report, and its number.
expect_row() { expect_line "^$1  *$2\$"; }

# Each of these takes the options for its command.
expect_rewrite() { expect_exit 0 rewrite -o safe.bin "$@"; }

expect_run() {
  expect_exit 0 run "$@"
  expect_line 'final memory matches'
}
