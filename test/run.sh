#!/bin/sh
# Tries the built program, $PROGRAM, on the smallest seed, an ordinary one and the largest.
set -eu

for seed in 0 7 18446744073709551615; do
  "$PROGRAM" "$seed" > printed.svg
  "$PROGRAM" "$seed" -o saved.svg
  cmp printed.svg saved.svg
  grep -q ">Card $seed<" saved.svg
  tail -n 1 saved.svg | grep -q '</svg>$'
done

"$PROGRAM" --help | grep -q usage
