#!/bin/sh
# In a deep search, --using has to print only conjectures that have the objects, and all that a search
# of the whole output finds. There are more of them, since some are otherwise printed with D or E for F.
set -e
altitudes="$(dirname "$0")/../bench/altitudes.txt"
run() { timeout 60 "$PROGRAM" "$altitudes" --objects 500000 --seed 1 "$@"; }
one_line_each() { awk -v RS= '{ gsub(/\n/, ""); sub(/^Conjecture [0-9]+/, ""); print }' | sort; }
with_both() { grep 'Let F be ' | grep 'Let Γ be '; }

run | one_line_each | with_both > by_hand
run --using F --using Γ | one_line_each > shown
with_both < shown | cmp - shown

test "$(wc -l < by_hand)" -gt 1000
test -z "$(comm -23 by_hand shown)"
test "$(wc -l < shown)" -gt "$(wc -l < by_hand)"
