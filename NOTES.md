# Notes

## Rules that must always hold
1. Every arc is a bounce that I can believe. It starts in its child's hollow, at that hollow's slope
   and within 18 degrees of the way that it leans, so only its speed is free. It leaves at 14 m/s at
   most, and comes down on where it ends at 45 degrees or steeper.
2. No arc goes through a fence, a roof or anything else that it crosses.
3. Exactly one arc stops short, at a tree that it would have cleared back then. Every other arc
   ends at a lost thing.
4. Every child has a hollow of their own, and something to find. What went over the tree doesn't
   count as a find.
5. I can read the map: nothing hides an arc or a lost thing, and no label covers another, or an arc.
6. Every exit is a real gap in the fence that I can see, and every year fits the children's ages.
   From the gap to its tip, an exit's arrow may pass behind the fence or the hedge, and under dots,
   but nothing else covers it. Its tail, inside the yard, may be covered.
7. The same seed always gives the same card, whatever the date, and so do the same seed and family
   file.
8. I can follow every arc from its own child's hollow to its end. It touches no other hollow, even
   with the white edges counted, and it crosses no other arc. Two arcs from one hollow may weave as
   they set out, until they've been more than a pixel apart.
9. No word runs into another, or off its sign or panel, in Helvetica, Arial, Liberation Sans or
   DejaVu Sans.
10. One hailstone strikes each hollow, where its arcs begin, and leaves the hollow's color plain. No
    stone covers an arc, a lost thing or a label.
11. My own family's card says exactly what my file says: every name, year, belonging and place, with
    nothing dropped or changed. It keeps all of the other rules.
12. The card has my whole dedication, as I typed it, in one piece of text that I can search and
    copy. It changes nothing else: not the card's size, nothing above the foot, and neither the
    request nor the card's number beside it.
13. The program never saves over the family file that it was given.
14. I can see the place that each panel names, under its lost thing on the map. Over 45% of its
    drawing shows, unless it's a gutter. A part is hidden if it's outside the frame, or behind
    anything in the gardens, a label, the young tree's inset or its line, or another lost thing. The
    place's own lost thing, the dots and the hail don't count.

## Other rules
### Seeds
- From one version to the next, a seed keeps its family, garden and arcs, unless they broke a rule
  or came within a few pixels of it. The drawing may be touched up.
- A seed doesn't lose its card for the sake of a place that shows 60% or more. Between 45% and 60%,
  it may.
- Every mix of places gets a card on every seed, in ten seconds at most.

### The family
- An imagined family has two, three or four children. Two have three things to find, and the others
  have four. Things are lost between the ages of 6 and 15, children move away at 18, and no year is
  after 2021.
- No belonging, and no kind of landing place, appears twice on a card.
- Children are listed eldest first, and twins in the file's order. The order of a file's lines
  changes nothing else.
- The trampoline was in service from the year the eldest turned 6 to the year the youngest turned
  15, stretched to take in every loss.
- A yard has two or three exits, each last used in a different year, when the youngest was 9 to 15.

### The map
- A place that a file names may be in this yard or next door. The more furniture a file names, the
  less other furniture its garden has. A card needn't have a shed.
- A shed, greenhouse or ornament that holds no lost thing shows about half of itself or more, or is
  left out. For these, 44% is about half. None is left out that would show 60%.
- Lost things are numbered from left to right, and the tree comes last. They're drawn larger than
  life.
- The young tree is at most half as tall as today's. It's drawn at the map's scale, with its year,
  in an inset near today's tree. A line joins the two, unless it would have to cross an arc, a lost
  thing, a label or an exit.
- Hail is easy to see on a card that's 600 pixels wide, and no stone looks like a dot of an arc. The
  streaks behind a striking stone lean, shorten or are left off, to keep clear of the arcs.

### Panels and words
- What went over the tree is named in the last panel, but the card never shows where it landed.
- With fewer than four things to find, the spare room holds advice, none of it twice. An only
  child's seating plan says that the other seats were for guests.
- No hollow or arrow covers a word on the seating plan.
- Long names and addresses are set smaller or on two lines, but never cut short or under 12 pixels.
  Respelling one moves nothing on the map.
- A dedication is centered on the usual spot in the foot, and moves right if it needs the room. A
  long one is set smaller, down to 12 pixels, and only then on two lines. Those break after a space
  if they can, and get no hyphen.

### The family file
- `address`, `child`, `lost` and `dedication` are in lower case, a year is four digits, and a name
  can't hold a comma. A tab isn't a space. A byte-order mark at the start is ignored.
- Names that differ only in their capitals are different names. Two spaces in a row are printed as
  two.
- If the place to save is the family file, that's the fault that's reported, whatever the file
  holds.
