#!/bin/sh
# Runs the built program, $PROGRAM, in an empty folder.
set -eu

"$PROGRAM" --seed 7 > printed.svg
"$PROGRAM" --seed 7 --out saved.svg
cmp printed.svg saved.svg

# The fullest sheet is the hardest to lay out.
for seed in $(seq 1 40); do
  "$PROGRAM" --seed "$seed" --pairs 6 --forgeries 6 --level easy --out full.svg
  [ "$(grep -c 'class="half"' full.svg)" = 18 ]
done
