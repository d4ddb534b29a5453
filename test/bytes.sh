#!/bin/sh
# Holds some cards to their exact bytes. A change that's meant to touch up the drawing needs new
# checksums here, but not in kept.sh.
set -eu

# The arguments are the checksum of the file `cards`, and whose cards they are.
expect_bytes() {
  [ "$(cksum < cards | cut -d ' ' -f 1)" = "$1" ] || { echo "other bytes for $2"; exit 1; }
}

for seed in 0 7 42 124 254 863 4963 5052 6803 18446744073709551615 $(seq 100 129); do
  "$PROGRAM" "$seed"
done > cards
expect_bytes 3827756493 'imagined families'

for seed in 18446744073709551615 $(seq 0 18); do
  "$PROGRAM" "$seed" --family "$(dirname "$0")/ada_and_jose.txt"
done > cards
expect_bytes 3566227735 'Ada and José'

printf '\357\273\277' > family.txt  # a byte-order mark
printf '%s\n' 'address: 9  Swift Crescent' 'child: sam, 1992, 2008' 'child: Sam, 1992, 2013' \
  'lost: Sam, glasses, 1995, hedge' 'lost: sam, cap, 2008, birdbath' \
  'lost: Sam, medal, 2003, doghouse' 'lost: sam, sock, 2000, tree' >> family.txt
"$PROGRAM" 12 --family family.txt --out cards
expect_bytes 4103720604 'the twins'
[ "$(wc -c < cards)" -eq 130201 ]

# The arguments are the seed, the dedication on Ada and José's card, and its checksum and size.
expect_dedicated() {
  { cat "$(dirname "$0")/ada_and_jose.txt"; echo "dedication: $2"; } > family.txt
  "$PROGRAM" "$1" --family family.txt -o cards > printed
  [ ! -s printed ]
  expect_bytes "$3" "card $1, dedicated '$2'"
  [ "$(wc -c < cards)" -eq "$4" ]
}

welcome='WELCOME HOME, MOM AND GRANDMA. HOW MUCH WE OWE OUR WARM HOME'
wide=WWWWWWWWWWWWWWWWWWWWWWWWWWW

# These take one line.
expect_dedicated 7 "$welcome" 150861711 119947
expect_dedicated 7 'For Mom,  with love.' 3620926128 119925

# These take two.
expect_dedicated 18446744073709551615 "$welcome" 423303970 126040
expect_dedicated 7 "${wide}WWWWWW$wide" 2177567998 120020
expect_dedicated 7 "${wide}W  <$wide&>" 872953469 120026

# Prints one of the other arguments, going round them as the first one counts up.
pick() {
  shift $(($1 % ($# - 1) + 1))
  echo "$1"
}

repeat() { printf "%$2s" '' | sed "s/ /$1/g"; }

# Prints a different family file for each number. It has one to four children, and its words are
# short or long, narrow or wide, and with or without spaces and markup.
family_file() {
  letter=$(pick "$1" i W Œ)
  middle=$(pick "$1" '' ' ' '  ' ' <&> ' "\"'’")
  half=$(repeat "$letter" "$(pick "$1" 1 10 18 22 24 26 27)")
  name=$(repeat "$letter" $(($1 % 11 + 1)))

  echo "address: 9$middle$(repeat "$letter" $(($1 % 23 + 1)))"
  echo "dedication: $half$middle$half"
  echo "lost: ${name}0, sock, 2000, tree"
  for child in $(seq 0 $(($1 / 2 % 4))); do
    belonging=$(pick $(($1 + child)) sandal retainer 'toy astronaut' glasses recorder 'toy rabbit' \
      'house key' mitten dinosaur watch walkie-talkie 'rain boot' cap 'toy car' medal)
    place=$(pick $(($1 / 3 + child)) gutter hedge shed greenhouse pond cabbages tulips birdbath \
      'rain barrel' doghouse '')
    echo "child: $name$child, 199$child, 2015"
    echo "lost: $name$child, $belonging, 200$child${place:+, $place}"
  done
}

# A file can call for layouts that no imagined family gets, such as a dedication, a title or a name
# and its year on two lines. A long card number leaves the dedication less room.
for number in $(seq 10 69); do
  family_file "$number" > family.txt
  "$PROGRAM" "$(pick "$number" "$number" "184467440737095515$number")" --family family.txt
done > cards
expect_bytes 1782345287 'families of every size, with words of every width'
