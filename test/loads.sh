#!/bin/bash
# Runs 500 million useful instructions of three kinds of firmware, checks every count in each
# report, and prints how long each took. The counts came from a plain emulator.
set -eu
examples=$(dirname "$0")/../examples

# Takes a name, and the numbers that its report should have from the outages on.
check() {
  "$PROGRAM" asm "$1.s" -o "$1.bin"
  TIMEFORMAT="$1: %R s"
  time "$PROGRAM" run "$1.bin" --show 2 > out
  grep -q 'final memory matches' out
  counts=$(sed -n '/^outages/,/^\[1\]/p' out | cut -c23-36 | tr -d , | paste -s | tr -s " \t" " ")
  [ "$counts" = " $2" ] || { echo "expected $2, but got$counts"; exit 1; }
}

sed 's/windows = 58000/windows = 580000/' "$examples/monitor.s" > monitor.s
check monitor '2803883 3514331 80605 841278234 506821492 94745986 18582798 221127958 580000 72696992'

cp "$examples/ring.s" ring.s
check ring '3111028 80000000 1171589 933476254 480000001 420000000 16159958 17316295 20000000 120'

# Each of 3,000 stages fills a buffer with readings, and adds their sum to a total.
awk 'BEGIN {
  print "outer:"
  for (i = 0; i < 3000; i++) {
    buffer = "[r2 + " 64 + 16 * i "]"
    print "mov r2, 0\nfill" i ": sense r3, r1\nstore r3, " buffer
    print "add r1, r1, 1\nadd r2, r2, 1\nblt r2, 16, fill" i
    print "mov r2, 0\nload r4, [0]\nsum" i ": load r3, " buffer
    print "add r4, r4, r3\nadd r2, r2, 1\nblt r2, 16, sum" i "\nstore r4, [0]"
  }
  print "add r5, r5, 1\nblt r5, 1126, outer\nhalt"
}' > stages.s
check stages '2990390 3378000 60042 897244516 499946253 124986000 14951952 257360311 1522806589 0'
