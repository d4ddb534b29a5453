# Notes

## Open questions
- Does the arc that stops at the tree count as its child's "something to find"? We say no: that
  child also has an arc that ends at a lost thing.
- How alike is "the same way"? We say that arcs from one hollow leave equally steeply, and within
  18 degrees of the way that the hollow leans. Only their speed is free.
- Does a seed keep its card from one version to the next? We say that it keeps its family, garden
  and arcs, unless that card broke one of the rules below, or came within a few pixels of it. The
  drawing may be touched up.
- Must a card read well with no Helvetica, Arial or Liberation Sans? We say no. In DejaVu Sans, the
  footer's two sentences overlap, and so do the longest panel titles and their places. The other way
  is to fix each text's width, or to draw letters as outlines.
- Must every card have a shed? We take the spec's shed as an example. One card in nine has none,
  because its yard had no room.
- May an arc brush the edge of another child's hollow on paper? We say yes, since the colors tell
  them apart. It happens on about one card in 20, and refusing it would give those another garden.

## Rules that must always hold
1. Every arc is a bounce that I can believe: it starts in its child's hollow, leaves the way that
   the hollow leans, is no faster than hail could rebound, and comes down on where it ends.
2. No arc goes through a fence, a roof or anything else that it crosses.
3. Exactly one arc stops short, at a tree that it would have cleared back then. Every other arc
   ends at a lost thing.
4. Every child has a hollow of their own, and something to find.
5. I can read the map: nothing hides an arc or a lost thing, and no label covers another, or an arc.
6. Every exit is a real gap in the fence that I can see, and every year fits the children's ages.
7. The same seed always gives the same card.

## Other rules
- A family has two, three or four children. Two have three things to find, and the others have four.
- No belonging, and no kind of landing place, appears twice on a card.
- Hail rebounds at 14 m/s at most, and comes down on a lost thing at 45 degrees or steeper.
- Two arcs from one hollow may share their first dots, but then they part and stay apart.
- Lost things are numbered from left to right, and the tree comes last. They're drawn larger than life.
- What went over the tree is named in the last panel, but the card never shows where it landed.
- A yard has two or three exits, each last used in a different year.
- From the gap to its tip, an exit's arrow may pass behind the fence or the hedge, and under dots and
  hail, but nothing else covers it. Its tail, inside the yard, may be covered.
- Things are lost between the ages of 6 and 15, and children move away at 18. No year is after 2021,
  and none depends on today's date.
- `--out` replaces a file that's already there.
