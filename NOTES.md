# Notes

## Open questions
None.

## Rules that must always hold
1. Every arc is a bounce that I can believe: it starts in its child's hollow, leaves the way that
   the hollow leans, is no faster than hail could rebound, and comes down on where it ends.
2. No arc goes through a fence, a roof or anything else that it crosses.
3. Exactly one arc stops short, at a tree that it would have cleared back then. Every other arc
   ends at a lost thing.
4. Every child has a hollow of their own, and something to find.
5. I can read the map: nothing hides an arc or a lost thing, and no label covers another, or an arc.
6. Every exit is a real gap in the fence that I can see, and every year fits the children's ages.
7. The same seed always gives the same card.
8. I can follow every arc from its own child's hollow to its end: it touches no other hollow, and
   crosses no other arc.
9. No word runs into another, or off its sign or panel, in Helvetica, Arial, Liberation Sans or
   DejaVu Sans.
10. Every hollow is being struck by hail, and no stone covers an arc, a lost thing or a label.

## Other rules
- A family has two, three or four children. Two have three things to find, and the others have four.
- The arc that stops at the tree isn't its child's find. That child also has an arc to a lost thing.
- "The same way" means that arcs from one hollow leave equally steeply, and within 18 degrees of the
  way that the hollow leans. Only their speed is free.
- From one version to the next, a seed keeps its family, garden and arcs, unless they broke a rule
  or came within a few pixels of it. The drawing may be touched up.
- A card needn't have a shed.
- No belonging, and no kind of landing place, appears twice on a card.
- Hail rebounds at 14 m/s at most, and comes down on a lost thing at 45 degrees or steeper.
- Two arcs from one hollow may weave as they set out, but once they've been more than a pixel apart,
  they never cross.
- A dot touches a hollow if their white edges do.
- One stone strikes each hollow, where its arcs begin, and leaves the hollow's color plain. Hail is
  easy to see on a card that's 600 pixels wide, and no stone looks like a dot of an arc.
- The streaks behind a striking stone lean, shorten or are left off, to keep clear of the arcs.
- The young tree is drawn at the map's scale, with its year, in an inset near today's tree. A line
  joins the two, unless it would have to cross an arc, a lost thing, a label or an exit.
- A shed, greenhouse or ornament that holds no lost thing shows about half of itself or more, or is
  left out.
- Words are text, which can be searched and copied.
- Lost things are numbered from left to right, and the tree comes last. They're drawn larger than life.
- What went over the tree is named in the last panel, but the card never shows where it landed.
- A yard has two or three exits, each last used in a different year.
- From the gap to its tip, an exit's arrow may pass behind the fence or the hedge, and under dots,
  but nothing else covers it. Its tail, inside the yard, may be covered.
- Things are lost between the ages of 6 and 15, and children move away at 18. No year is after 2021,
  and none depends on today's date.
- `--out` replaces a file that's already there.
