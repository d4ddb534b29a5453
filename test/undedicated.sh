#!/bin/sh
# Without a dedication, a family's card is byte for byte what it was before there were dedications.
# A change that's meant to touch up the drawing needs a new checksum here.
set -eu

printf '%s\n' 'address: 14 Larch Avenue' 'child: Ada, 1988, 2007' 'child: José, 1991, 2009' \
  'lost: Ada, sandal, 1995, pond' 'lost: José, retainer, 2003' 'lost: José, toy car, 1998, tree' \
  > family.txt

for seed in 18446744073709551615 $(seq 0 18); do
  "$PROGRAM" "$seed" --family family.txt
done > cards

[ "$(cksum < cards | cut -d ' ' -f 1)" = 3566227735 ]
