# Where Everything Landed

The children have moved away, and hail is using the trampoline. Each seed draws that backyard and
its neighbors as an airline safety card, in SVG: a map whose dotted arcs lead to everything that
was lost, the mat as a seating plan, the gaps in the fence as exits, and panels in which a parent
retrieves each thing and stands there holding it. One arc stops at a tree that was smaller then.

    stet build
    tmp/main 7 -o card.svg    # saves card 7, for a browser to open
    tmp/main 7 > card.svg     # prints the same card
    tmp/main -o card.svg      # picks a seed, which is printed at the foot of the card

A seed is a whole number from 0 to 2^64 - 1. A card typically takes a tenth of a second. The exit
code is 2 for a wrong command line, and 1 if the card couldn't be made or saved.

## How it works
A seed imagines a family (`family`). `search` then tries gardens (`garden`) until it has one where
the bounces work (`flight`, `plan`), can be told apart (`sight`) and leave room for `labels`. `card`
lays out the result, and the other modules in src/ draw its parts.

## What you can rely on
**Proved.** If the test of clearance passes an arc, the stone is outside the obstacle at each of the
flight's 6,400 steps, which are a few millimeters apart. Here a stone is a point, and an obstacle is
the box around it.

**Checked for every card,** with a proof that the search can't return a plan that fails:
- Each arc to a lost thing clears every building, fence, hedge and ornament, and the tree, and ends
  on top of something that's in the garden.
- The remaining arc clears all of those too, with the tree as it used to be.
- Every child has something to find.

**Checked for every card, and tested, but not proved:** each arc leaves its child's hollow the way
that it leans, at a speed that hail could reach; today's tree stops just one; no arcs cross on
paper; nothing hides a lost thing; and no label covers an arc or another label. The tests fly each
stone again by Newton's laws, with no drag.

**Only tested:** that the search finds a garden for a seed (if it didn't, it would say so), that
exits are real gaps, that the years fit the children's ages, that a seed repeats, and that the card
shows what its plan says. That each drawing matches its box, and that the words fit, was only
checked by eye.
