#!/bin/sh
# Saves 160,000 conjectures. With those known, a run has to print exactly the rest, in seconds.
set -e
four_points="$(dirname "$0")/../bench/four_points.txt"
run() { timeout 60 "$PROGRAM" "$four_points" --seed 1 "$@"; }
without_numbers() { sed '/^$/d; s/^Conjecture [0-9]*//'; }

run --top 160000 > saved
run | sed -n '/^Conjecture 160001 /,$p' | without_numbers > expected
test -s expected

# Repeats all have the same hash, which mustn't make them slow.
yes "$(run --top 1)" | head -n $((160000 * $(run --top 1 | wc -l))) > repeats
run --known saved --known repeats > rest
without_numbers < rest | cmp - expected
