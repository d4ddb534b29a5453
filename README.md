# Where Everything Landed

This program draws a backyard as an airline safety card, in SVG. The children have moved away, and
hail is bouncing off their trampoline along the same arcs that their belongings once took. The card
has a map whose dotted arcs lead to everything that was lost, the mat as a seating plan, and the
gaps in the fence as exits. In the panels, a parent retrieves each thing and stands there holding
it. One arc stops at a tree that was smaller then.

The program can imagine a family, or you can describe your own and give the card as a present.

## Drawing a card
Run these from the project's folder, and then open card.svg in a browser.

```sh
stet build                # builds the program as tmp/main
tmp/main 7 -o card.svg    # saves card 7
tmp/main 7 > card.svg     # prints the same card
tmp/main -o another.svg   # picks a number, and prints it at the foot of the card
```

The card's number is its seed, a whole number from 0 to 2^64 - 1, and the same seed always draws the
same card. A card typically takes a tenth of a second. The exit code is 2 for a wrong command line,
and 1 if a family file is refused, or the card couldn't be made or saved.

The words are text, which you can search and copy. They fit in Helvetica, Arial, Liberation Sans and
DejaVu Sans. On a machine with none of those fonts, they may overlap.

## Drawing your own family
Describe the family in a file, and pass it with `--family`. The names, years and belongings are then
yours, and the seed still picks the garden, the seats and the parent.

```sh
cat > family.txt <<'END'
address: 14 Larch Avenue
child: Ada, 1988, 2007
child: José, 1991, 2009
lost: Ada, sandal, 1995, pond
lost: José, retainer, 2003
lost: José, toy car, 1998, tree
dedication: For Mom, with love.
END
tmp/main 7 --family family.txt -o ours.svg
```

`-o` replaces a file that's already there, but it refuses to replace the family file, by any
spelling or link. A shell's `>` empties its file before the program starts, so save with `-o`.

The file is UTF-8, with its lines in any order. Blank lines, carriage returns and spaces around a
field are ignored.

- **`address:`** There's one, of 1 to 30 characters. It may hold commas.
- **`child:`** There are one to four. Each has a different name of 1 to 12 characters, a year of
  birth, and a year of moving away, at least 16 years later. Years run from 1900 to 2099.
- **`lost:`** There are five at most, and two at most for a child. Each has its owner's exact name,
  a belonging, a year, and a place if you remember it. The year is from three years after the
  owner's birth to the year of moving away. The seed places a thing that has no place.
- Exactly one thing has the place `tree`: it went over the tree. Every child has something else to
  find.
- **`dedication:`** There's one at most, of 1 to 60 characters. It may hold commas and colons. It's
  printed at the foot of the card, in place of "Belongings are smaller than you remember."
- Names, the address and the dedication may hold printable ASCII, ’ and U+00C0 to U+017F, and are
  printed as typed.

Capitals don't matter in a belonging or a place, and none may appear twice.

- The belongings are sandal, retainer, toy astronaut, glasses, recorder, toy rabbit, house key,
  mitten, dinosaur, watch, walkie-talkie, rain boot, cap, toy car, medal and sock.
- The places are gutter, hedge, shed, greenhouse, pond, cabbages, tulips, birdbath, rain barrel,
  doghouse and tree.

Any other file is refused with one fault, such as `line 6: Ben can only have lost it from 1994 to
2009`, and nothing is printed or saved.

## What you can rely on
The program first plans a card, and then draws the plan. Most of the proofs are about the plan.

**These are proved.**
- The card is only saved once the system has said that the place isn't the family file, and no file
  is changed in any other way. A link that changes while the card is being drawn isn't noticed.
- Everything was lost while its owner lived at home, in a year when the trampoline was in service.
  Planning changes nothing about a family that was read from a file.
- A stone flies in a parabola, with no drag, and each dot is within a centimeter of its flight along
  each axis.
- The middle of every seat is on the mat, and more than a hollow's width from any other's.
- Fitting a dedication to the foot keeps every character, at 12 pixels or larger.

**These are checked for every card, by checks that are proved.** A plan that fails isn't drawn.
- Every child has a hollow of their own, and something to find.
- Each arc leaves its child's hollow the way that it leans, at 14 m/s at most, and falls steeply.
- Just one arc is stopped by the tree, which it would have cleared back then. Every other lost thing
  has an arc that ends on top of its place, which is of the kind that your file names.
- No arc goes through anything else. Here a stone is a point that moves in small steps, and each
  obstacle is a box.
- The room that's kept for a label overlaps no other label's, and no dot.

**These are checked for every card, by checks that are only tested.** No arc or lost thing is
hidden. No arc crosses another, or touches another child's hollow. The exits show, and so do the
places where things landed.

**The rest is only tested.** That includes reading a family file, seeing through links,
measuring a hollow's lean, finding a garden for every seed, keeping a seed's card between versions,
and not crashing. It also includes the whole picture: the tests read the finished SVG back, and
check that it shows the plan and that its words fit. Whether a sandal looks like a sandal was only
checked by eye, and copying a two-line dedication was only tried in Chromium.

## Working on it
`stet prove` checks the proofs, and `stet test --scripts` runs the tests. `slow/mixes.py tmp/main`
takes a few minutes to time every mix of places. NOTES.md has the rules that a card has to keep.

The modules are in src/, and a card goes through them in this order.

1. `family` imagines a family, or `family_file` reads one.
2. `search` tries gardens (`garden`) and hollows until the bounces work (`flight`, `plan`). It
   traces them (`tracing`), and asks that they can be seen (`sight`) and told apart (`crowding`,
   `crossings`), that `labels` have room, and that the `exits` and `landings` show. Read the top of
   search.stet before you change any of those, since seeds have to keep their cards.
3. `card` lays out the result, with words sized by `lettering`, and the other modules draw its
   parts. The hail (`weather`) fits in around the arcs, and furniture that would barely show is left
   out (`scraps`).
