#!/bin/sh
# These narrow searches have to answer in seconds, with the same counts and conjectures as when every
# step and every loosening was tried in full.
set -e
run() { timeout 60 "$PROGRAM" "$@" --seed 1 > output 2> summary; }
counts() { grep -q "^points: $1, lines: $2, circles: $3, hits: $4, tried again: $5, survived: $5, known: 0, restated: 0, printed: $6," summary; }

# Every point falls on one line, so no circle can be drawn.
cat > one_line <<END
points A B
allow perpendicular_bisector perpendicular intersect circle
END

run one_line --objects 10000
counts 4097 5905 0 8194 1 0
run one_line
counts 8193 11809 0 16386 1 0
test ! -s output
