#!/bin/sh
# Each of 150 seeds in a row has to find a garden, and no two may get the same one.
set -eu

for seed in $(seq 1000 1149); do
  "$PROGRAM" "$seed" > card.svg
  grep '<path' card.svg | cksum >> sums
done

[ "$(sort -u sums | wc -l)" -eq 150 ]
