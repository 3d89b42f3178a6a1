#!/bin/sh
# Output that's lost has to show in the exit code, whether it's one conjecture or many batches.
figure="$(dirname "$0")/../figures/triangle.txt"
for top in 1 1000000; do
  "$PROGRAM" "$figure" --top "$top" > /dev/full 2> message
  test $? = 3 && grep -q "the output is incomplete" message || exit 1
done
