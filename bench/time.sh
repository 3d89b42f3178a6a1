#!/bin/sh
# Times a build on a coach's deep searches and on a figure that's rich in hits. The checksums show
# whether two builds print the same. Run it from the project's top: bench/time.sh tmp/main
set -e
output=$(mktemp)
trap 'rm -f "$output"' EXIT

measure() {
  /usr/bin/time -f "$(basename "$2" .txt): %e s, %U s of CPU, %M KB" \
    "$1" "$2" --objects "$3" --seed 1 2>&1 > "$output" | tail -n 1 | tr '\n' ' '
  cksum < "$output"
}

for figure in figures/triangle.txt figures/incircle.txt bench/altitudes.txt bench/quadrilateral.txt; do
  measure "$1" "$figure" 500000
done

measure "$1" bench/four_points.txt 20000
