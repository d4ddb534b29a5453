#!/bin/sh
# The mixes of places that take longest each have to get a card within ten seconds.
set -eu

# Ada's cap went over the tree. The arguments are each thing's owner and place.
expect_cards() {
  {
    printf '%s\n' 'address: 14 Larch Avenue' 'lost: Ada, cap, 2000, tree'
    printf 'lost: %s, sock, 2000%s\n' "$1" "${2:+, $2}"
    printf 'lost: %s, medal, 2000%s\n' "$3" "${4:+, $4}"
    printf 'lost: %s, watch, 2000%s\n' "$5" "${6:+, $6}"
    printf 'lost: %s, mitten, 2000%s\n' "$7" "${8:+, $8}"
    printf 'child: %s, 1990, 2010\n' $(printf '%s\n' "$1" "$3" "$5" "$7" | sort -u)
  } > family.txt

  for seed in 0 1 2 18446744073709551615; do
    timeout 10 "$PROGRAM" "$seed" --family family.txt > card.svg
    for place in "$2" "$4" "$6" "$8"; do grep -q "$place, 2000<" card.svg; done
  done
}

expect_cards Ada shed Ben '' Cleo gutter Cleo hedge
expect_cards Ada greenhouse Ben shed Cleo gutter Cleo hedge
expect_cards Ada greenhouse Ben cabbages Cleo hedge Cleo pond
expect_cards Ada shed Ben greenhouse Cleo pond Cleo tulips
expect_cards Ada greenhouse Ben cabbages Cleo pond Dev shed
expect_cards Ada birdbath Ben 'rain barrel' Cleo doghouse Dev tulips
