# Where Everything Landed

The children have moved away, and hail is using the trampoline. Each seed draws that backyard and
its neighbors as an airline safety card, in SVG: a map whose dotted arcs lead to everything that
was lost, the mat as a seating plan, the gaps in the fence as exits, and panels in which a parent
retrieves each thing and stands there holding it. One arc stops at a tree that was smaller then.

    stet build
    tmp/main 7 -o card.svg    # saves card 7, for a browser to open
    tmp/main 7 > card.svg     # prints the same card
    tmp/main -o card.svg      # picks a seed, which is printed at the foot of the card
    tmp/main 7 --family family.txt -o card.svg    # draws your own family

A seed is a whole number from 0 to 2^64 - 1. A card typically takes a tenth of a second. The exit
code is 2 for a wrong command line, and 1 if a family file is refused, or the card couldn't be made
or saved.

`-o` replaces a file that's already there, unless it's the family file, by any spelling or link.
Then the exit code is 1, and nothing is printed or saved. A shell's `>` empties its file before the
program starts, so save with `-o`.

The words are text, which you can search and copy. They fit in Helvetica, Arial, Liberation Sans and
DejaVu Sans. Those four are the limit: on a machine with none of them, words may overlap.

A place that holds a lost thing shows over 45% of its drawing on the map, unless it's a gutter. A
part is hidden if it's outside the frame, or behind anything in the gardens, a label, the young
tree's inset or another lost thing. The place's own lost thing, the dots and the hail don't count.

## Your own family
With `--family FILE`, the names, years and belongings are yours. The seed still picks the garden,
the seats and the parent.

    address: 14 Larch Avenue
    child: Ada, 1988, 2007
    child: José, 1991, 2009
    lost: Ada, sandal, 1995, pond
    lost: José, retainer, 2003
    lost: José, toy car, 1998, tree
    dedication: For Mom, with love.

The file is UTF-8, with its lines in any order. Blank lines, carriage returns and spaces around a
field are ignored.

- **`address:`** There's one, of 1 to 30 characters. It may hold commas.
- **`child:`** There are one to four. Each has a different name of 1 to 12 characters, a year of
  birth, and a year of moving away, at least 16 years later. Years run from 1900 to 2099.
- **`lost:`** There are five at most, and two at most for a child. Each has its owner's exact name,
  a belonging, a year, and a place if you remember it. The year is from three years after the
  owner's birth to the year of moving away. The seed places a thing that has no place.
- Exactly one thing has the place `tree`: it went over the tree. Every child has something else to
  find.
- **`dedication:`** There's one at most, of 1 to 60 characters. It may hold commas and colons. It's
  printed at the foot of the card, in place of "Belongings are smaller than you remember."
- Names, the address and the dedication may hold printable ASCII, ’ and U+00C0 to U+017F, and are
  printed as typed.

Capitals don't matter in a belonging or a place, and none may appear twice.

- **Belongings:** sandal, retainer, toy astronaut, glasses, recorder, toy rabbit, house key, mitten,
  dinosaur, watch, walkie-talkie, rain boot, cap, toy car, medal, sock.
- **Places:** gutter, hedge, shed, greenhouse, pond, cabbages, tulips, birdbath, rain barrel,
  doghouse, and tree.

Any other file is refused with one fault, such as `line 6: Ben can only have lost it from 1994 to
2009`, and nothing is printed or saved. The hardest mixes of places typically take half a second.

## How it works
A seed imagines a family (`family`), or `family_file` reads one. `search` then tries gardens
(`garden`) until it has one where the bounces work (`flight`, `plan`), can be told apart (`sight`),
leave room for `labels` and end in places that show (`landings`). If a family remembers where things
are, `fitting` puts that furniture where a bounce can reach it. `card` lays out the result, with
words sized by `lettering`, and the other modules in src/ draw its parts. The hail (`weather`) fits
in around the arcs, and furniture that would barely show is left out of the picture (`scraps`).

## What you can rely on
The program first plans a card: the family, the garden, the flights and the room for each label.
Then it draws that plan. The proofs are about the plan, fitting a dedication, and saving. That the
picture shows the plan is only tested, and so is that the program doesn't crash.

**Proved**
- The card is only saved once the system has said that the place isn't the family file, and the
  program changes no file in any other way. That the system sees through each spelling and link is
  only tested, and a link that's changed while the card is being drawn isn't noticed.
- A stone flies in a parabola, under steady gravity, with no drag. Each dot of an arc marks a point
  of that flight, to within a centimeter in each direction.
- In an imagined family, everything was lost while its owner was 6 to 15, and every child moved away
  at 18, by 2021.
- In a family from a file, everything was lost by one of its children, between turning 3 and moving
  away. Planning the card changes nothing about that family. Reading it rightly from the file is
  only tested.
- The trampoline's years of service take in every loss.
- The middle of every seat is on the mat, and more than a hollow's width from any other's.
- Fitting a dedication to the foot keeps every character, on one or two lines of 12 pixels or
  larger. That every dedication can be fitted is only tested.

**Checked for every card,** by checks that are proved. A garden that fails one is never drawn.
- Each arc starts in its own child's hollow, at that hollow's slope, and within 18 degrees of the
  way that it leans. Measuring those degrees is only tested.
- Each stone leaves at 14 m/s at most, and its flight comes down at 45 degrees or steeper.
- Each arc to a lost thing clears every building, fence, hedge and ornament, and the tree. It ends
  on top of something in the garden, which is the right kind of place if your file names one.
- Just one arc is stopped by the crown of today's tree. It clears everything else, and would have
  cleared the tree as it used to be.
- Every other arc leads to something that the family lost, with the right owner and year. Each lost
  thing has such an arc, apart from the one that went over the tree.
- Every child has something to find, and a hollow of their own.
- The room that's kept for a label overlaps no other label's, and no dot of an arc.

In those rules a stone is a point, and it clears a thing if it stays out of the box around it. That
holds at each of a flight's 6,400 steps, which are a few millimeters apart. The crown that stops an
arc is a ball. The stone is checked against it at every 16th step, to within a centimeter or two.

**Checked for every card,** by checks that are only tested:
- No two arcs cross on paper. Two from one hollow may weave as they set out, but never once they've
  been more than a pixel apart.
- No dot touches another child's hollow, counting both white edges.
- Each place that holds a lost thing shows enough of itself. This goes by simple shapes that stand
  for the drawings, and asks for 53% to allow for that.
- Nothing stands in front of a lost thing, no label covers one, and each exit can be seen.

It's proved that the first three of these checks are never skipped.

The tests also fly each stone again by Newton's laws.

**Only tested:** that a file is accepted or refused as described above, that the search finds a
garden for a seed (if it didn't, it would say so), that exits are real gaps with years that fit the
children's ages, that the tree was at most half as tall back then, that a seed repeats and keeps its
arcs between versions, and the picture. For that, the tests read the finished SVG back
(src/marks.tests), and expect that:
- On the map, the dots follow each flight from its hollow to its lost thing. The numbers match the
  panels, the exits and the young tree have the right years, and no label or lost thing covers
  another, or an arc that leads elsewhere. This is tried on generated seeds.
- One stone strikes each hollow, and leaves over half of its color showing. Hail is falling, and no
  stone or streak touches a dot, a lost thing, a label or an exit.
- The young tree is as tall as the plan says, at the map's scale, in an inset that's clear of
  today's tree.
- A shed, greenhouse or ornament that holds no lost thing shows over 45% of itself, or is left out.
  None is left out that would show 60%. One garden in 80,000 just misses the 45%.
- A place that holds a lost thing shows over 45% of itself, even after furniture, the tree or a lost
  thing is moved near it, or it's moved to the frame. No map is refused for places that show 60%.
- The gardens, the seating plan and the panels show what the plan says. This is tried on 12 seeds.
- An exit shows on any map that's accepted, even after furniture, the tree or a lost thing is moved
  near it.
- No hollow or arrow covers a word on the seating plan, in any seat and at any lean.
- Each thing in a garden is drawn within its box. Each belonging on the map is within the square
  that labels keep off, apart from its outline and white edge.
- No word runs into another, or off its sign or panel, even with the widest name and any belonging
  in any place. That goes by the widths of the four fonts named above. Names and addresses from a
  file are whole, and 12 pixels or larger.
- The map, the hail, the gardens, the seating plan and the panels are as true for generated families
  of every size. Respelling their names or address moves nothing on the map.
- A dedication is whole, in one piece of text, between the request and the card's number, even in
  the widest letters and beside the longest number. It changes nothing else on the card.

test/places.sh gives the slowest mixes of places ten seconds each. slow/mixes.py does that for all
6,936 mixes, on one seed each, and isn't part of the gate. test/bytes.sh holds 61 cards to their
exact bytes.

Whether a sandal looks like a sandal, or hail like hail, was only checked by eye. That a dedication
on two lines can be searched and copied whole was only checked by hand, in Chromium.
