#!/bin/sh
# Gives a build some of each kind of work, for the counts that guide the optimizer. After a large
# change, take them again from the project's top: stet build --profile -- bench/train.sh
set -e
for figure in figures/triangle.txt figures/incircle.txt bench/altitudes.txt bench/quadrilateral.txt; do
  tmp/main "$figure" --objects 200000 --seed 3 > /dev/null
done

tmp/main bench/four_points.txt --objects 10000 --seed 3 > /dev/null
{
  cat bench/quadrilateral.txt
  echo "allow reflect parallel perpendicular_bisector diameter circle_around"
} | tmp/main - --objects 200000 --seed 3 > /dev/null

tmp/main figures/incircle.txt --objects 100000 --seed 3 > tmp/known.txt
tmp/main bench/altitudes.txt --seed 3 --known tmp/known.txt > /dev/null
