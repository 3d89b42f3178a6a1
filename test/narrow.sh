#!/bin/sh
# These narrow searches have to answer in seconds, with the same counts and conjectures as when every
# step and every loosening was tried in full.
set -e
run() { timeout 60 "$PROGRAM" "$@" --seed 1 > output 2> summary; }
counts() { grep -q "^points: $1, lines: $2, circles: $3, hits: $4, tried again: $5, survived: $5, known: 0, restated: 0, printed: $6," summary; }

# Every point falls on one line, so no circle can be drawn.
cat > one_line <<END
points A B
allow perpendicular_bisector perpendicular intersect circle
END

run one_line --objects 10000
counts 4097 5905 0 8194 1 0
run one_line
counts 8193 11809 0 16386 1 0
test ! -s output

# Two equal circles give thousands of conjectures, of up to 8,180 steps.
cat > two_circles <<END
points A B C
j = circle_around A B
k = circle_around B A
l = line A B
m = line A C
allow perpendicular second
END

cat > first_three <<END
Conjecture 1 (unproved): 6 steps, passed 8 fresh trials
  Take any points A, B, C.
  Let m be the line through A and C.
  Let k be the circle centered at B through A.
  Let P1 be the point other than A where m meets k.
  Let l be the line through A and B.
  Let P2 be the point other than A where l meets k.
  Let m1 be the line through P2 perpendicular to m.
  Then P1 lies on m1.

Conjecture 2 (unproved): 8 steps, passed 8 fresh trials
  Take any points A, B, P1, P2.
  Let m1 be the line through P1 and P2.
  Let m2 be the line through A perpendicular to m1.
  Let m3 be the line through B perpendicular to m2.
  Let j be the circle centered at A through B.
  Let P3 be the point other than B where m3 meets j.
  Let l be the line through A and B.
  Let P4 be the point other than B where l meets j.
  Let m4 be the line through P4 perpendicular to m1.
  Then P3 lies on m4.

Conjecture 3 (unproved): 8 steps, passed 8 fresh trials
  Take any points A, B, P1, P2.
  Let m1 be the line through P1 and P2.
  Let m2 be the line through B perpendicular to m1.
  Let j be the circle centered at A through B.
  Let P3 be the point other than B where m2 meets j.
  Let l be the line through A and B.
  Let P4 be the point other than B where l meets j.
  Let m3 be the line through A perpendicular to m1.
  Let m4 be the line through P4 perpendicular to m3.
  Then P3 lies on m4.
END

run two_circles --objects 10000 --top 3
counts 3637 6368 2 18180 2728 3
cmp output first_three
test "$(timeout 120 "$PROGRAM" two_circles --seed 1 2> summary | cksum)" = "3341366108 1328293033"
counts 7273 12732 2 36362 5456 5456
