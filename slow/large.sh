#!/bin/sh
# Reorders the programs of test/large.sh too. Run it in an empty folder, with $PROGRAM set.
exec "$(dirname "$0")/../test/large.sh" --reorder
