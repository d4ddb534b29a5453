# Where Everything Landed

Draws a backyard as an airline safety card, in SVG. SPEC.md says what it will show.
