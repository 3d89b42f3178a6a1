#!/bin/sh
# Tests billions of pairs. That's enough for some to be hits by chance, and the trials have to drop
# them all, or two seeds wouldn't print the same conjectures.
set -e
figure="$(dirname "$0")/../figures/triangle.txt"
"$PROGRAM" "$figure" --objects 100000 --seed 1 > first 2> summary
"$PROGRAM" "$figure" --objects 100000 --seed 2 > second
cmp first second

tried=$(sed 's/.*tried again: \([0-9]*\).*/\1/' summary)
survived=$(sed 's/.*survived: \([0-9]*\).*/\1/' summary)
test "$survived" -gt 10000
test "$survived" -lt "$tried"

# A deep search and one that's rich in hits print what the plain version did, on any number of cores.
four_points="$(dirname "$0")/../bench/four_points.txt"
test "$("$PROGRAM" "$figure" --objects 500000 --seed 1 | cksum)" = "2576894911 45579226"
test "$("$PROGRAM" "$four_points" --seed 1 | cksum)" = "3643556774 234143056"
STET_CORES=1 "$PROGRAM" "$figure" --objects 100000 --seed 1 | cmp - first

# The largest numbers that the options allow are accepted.
"$PROGRAM" "$figure" --objects 100 --trials 100000 --seed 1 | grep "passed 100,000 fresh trials" > /dev/null
echo "points A B" | "$PROGRAM" - --objects 10000000
