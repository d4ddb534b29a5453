#!/bin/sh
# Without a family file, a card is byte for byte what it was before there were such files. A change
# that's meant to touch up the drawing needs a new checksum here, but not in kept.sh.
set -eu

for seed in 0 7 42 124 254 863 4963 5052 6803 18446744073709551615 $(seq 100 129); do
  "$PROGRAM" "$seed"
done > cards

[ "$(cksum < cards | cut -d ' ' -f 1)" = 3827756493 ]
