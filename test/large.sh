#!/bin/sh
# Tests billions of pairs. That's enough for some to be hits by chance, and the trials have to drop
# them all, or two seeds wouldn't print the same conjectures.
set -e
figure="$(dirname "$0")/../figures/triangle.txt"
"$PROGRAM" "$figure" --objects 100000 --seed 1 > first 2> summary
"$PROGRAM" "$figure" --objects 100000 --seed 2 > second
cmp first second

tried=$(sed 's/.*tried again: \([0-9]*\).*/\1/' summary)
survived=$(sed 's/.*survived: \([0-9]*\).*/\1/' summary)
test "$survived" -gt 10000
test "$survived" -lt "$tried"
