# Notes

## Open questions
- Is 44% "about half", for furniture that holds nothing? Of 80,000 generated gardens, one drew such
  tulips, where the test asks for over 45% (seed 54610 of "furniture shows about half of itself").
  Measuring it as closely as a landing place would mend that, but would leave other furniture out of
  cards that have to stay byte for byte as they are. So it's left as it is.

## Rules that must always hold
1. Every arc is a bounce that I can believe: it starts in its child's hollow, leaves the way that
   the hollow leans, is no faster than hail could rebound, and comes down on where it ends.
2. No arc goes through a fence, a roof or anything else that it crosses.
3. Exactly one arc stops short, at a tree that it would have cleared back then. Every other arc
   ends at a lost thing.
4. Every child has a hollow of their own, and something to find.
5. I can read the map: nothing hides an arc or a lost thing, and no label covers another, or an arc.
6. Every exit is a real gap in the fence that I can see, and every year fits the children's ages.
7. The same seed always gives the same card, and so do the same seed and family file.
8. I can follow every arc from its own child's hollow to its end: it touches no other hollow, and
   crosses no other arc.
9. No word runs into another, or off its sign or panel, in Helvetica, Arial, Liberation Sans or
   DejaVu Sans.
10. Every hollow is being struck by hail, and no stone covers an arc, a lost thing or a label.
11. My own family's card says exactly what my file says: every name, year, belonging and place, with
    nothing dropped or changed. It keeps all of the rules above.
12. The card has my whole dedication, as I typed it, in text that I can search and copy.
13. Adding or changing a dedication changes nothing above the foot of the card, nor the card's size.
14. The program never saves over the family file that it was given.
15. I can see the place that each panel names, under its lost thing on the map.

## Other rules
- An imagined family has two, three or four children. Two have three things to find, and the others
  have four.
- The arc that stops at the tree isn't its child's find. That child also has an arc to a lost thing.
- "The same way" means that arcs from one hollow leave equally steeply, and within 18 degrees of the
  way that the hollow leans. Only their speed is free.
- From one version to the next, a seed keeps its family, garden and arcs, unless they broke a rule
  or came within a few pixels of it. The drawing may be touched up.
- A card needn't have a shed.
- No belonging, and no kind of landing place, appears twice on a card.
- Hail rebounds at 14 m/s at most, and comes down on a lost thing at 45 degrees or steeper.
- Two arcs from one hollow may weave as they set out, but once they've been more than a pixel apart,
  they never cross.
- A dot touches a hollow if their white edges do.
- One stone strikes each hollow, where its arcs begin, and leaves the hollow's color plain. Hail is
  easy to see on a card that's 600 pixels wide, and no stone looks like a dot of an arc.
- The streaks behind a striking stone lean, shorten or are left off, to keep clear of the arcs.
- The young tree is drawn at the map's scale, with its year, in an inset near today's tree. A line
  joins the two, unless it would have to cross an arc, a lost thing, a label or an exit.
- A seed doesn't lose its card for the sake of a place that shows 60% or more. Between 45% and 60%,
  it may. The line from the young tree's inset counts as hiding a place, as the inset does.
- A shed, greenhouse or ornament that holds no lost thing shows about half of itself or more, or is
  left out.
- Words are text, which can be searched and copied.
- Lost things are numbered from left to right, and the tree comes last. They're drawn larger than
  life.
- What went over the tree is named in the last panel, but the card never shows where it landed.
- A yard has two or three exits, each last used in a different year.
- From the gap to its tip, an exit's arrow may pass behind the fence or the hedge, and under dots,
  but nothing else covers it. Its tail, inside the yard, may be covered.
- In an imagined family, things are lost between the ages of 6 and 15, children move away at 18, and
  no year is after 2021. No year on any card depends on today's date.
- Children are listed eldest first, and twins in the file's order. The order of a file's lines
  changes nothing else.
- The trampoline was in service from the year the eldest turned 6 to the year the youngest turned
  15, stretched to take in every loss. Each exit was last used when the youngest was 9 to 15.
- A thing with a place in the file is there, in this yard or next door, and the seed places the
  others. Every mix of places gets a card on every seed, in ten seconds at most.
- The more furniture a file names as places, the less other furniture its garden has.
- With fewer than four things to find, the spare room holds advice, none of it twice. An only
  child's seating plan says that the other seats were for guests.
- Long names and addresses are set smaller or on two lines, but never cut short or under 12 pixels.
- Respelling a name or the address moves nothing on the map.
- A dedication is centered where the line about belongings was, and moves right if it needs the
  room. A long one is set smaller, down to 12 pixels, and only then on two lines. Those break after
  a space if they can, get no hyphen, and are searched and copied as one piece of text.
- The request and the card's number stay just as they are, whatever the dedication.
- In a family file, `address`, `child`, `lost` and `dedication` are in lower case, a year is four
  digits, and a name can't hold a comma. A tab isn't a space. A byte-order mark at the start is
  ignored.
- Names that differ only in their capitals are different names. Two spaces in a row are printed as
  two.
- If the place to save is the family file, that's the fault that's reported, whatever the file holds.
