#!/bin/sh
# Whatever names lead to the family file, the card is never saved there.
set -eu

printf '%s\n' 'address: 14 Larch Avenue' 'child: Ada, 1988, 2007' 'lost: Ada, sandal, 1995' \
  'lost: Ada, toy car, 1998, tree' > family.txt
cp family.txt copy.txt

mkdir -p cards/old
ln -s family.txt soft
ln -s ../soft cards/twice
ln -s cards/old shortcut
ln family.txt hard
names='family.txt ./family.txt cards/../family.txt soft cards/twice shortcut/../../family.txt hard'

for family in $names "$PWD/family.txt"; do
  for out in $names "$PWD/family.txt"; do
    code=0
    "$PROGRAM" 7 --family "$family" -o "$out" > printed 2> said || code=$?
    cmp "$out" copy.txt
    cmp "$family" copy.txt
    [ "$code" -eq 1 ]
    [ ! -s printed ]
    [ "$(wc -l < said)" -eq 1 ]
    grep -q 'family file' said
  done
done

# A link to some other file is still followed, and a pipe is still read or written.
ln -s copy.txt elsewhere
"$PROGRAM" 7 --family family.txt -o elsewhere
"$PROGRAM" 7 --family family.txt | cmp - copy.txt
cat family.txt | "$PROGRAM" 7 --family /dev/stdin -o /dev/stdout | cmp - copy.txt
