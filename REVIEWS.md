# Reviews

## 2027-01-07, at c1489df
**No bug found.**

### For the owner to decide
Both of these are gaps that NOTES.md or README.md already names.

1. **`--out` can replace the family file itself.** `tmp/main 7 --family family.txt -o family.txt`
   exits 0 in silence, and family.txt is then the card. The same happens if `-o` names a link to it.
   What was typed is lost, and the card doesn't give back the years of birth. NOTES.md says that
   `--out` replaces a file that's already there. Should it refuse this one?
2. **In a fifth font, the longest words can touch.** With DejaVu Serif forced on a card, an address
   of 30 É's comes within a pixel of the title, and a long dedication of Ľ's runs 7 pixels into the
   request. It took a wide font and unlikely text, and doesn't happen in the two of the four named
   fonts that could be tried.

### What was tried
- **Families:** 3,000 generated files, with one to four children, years at each limit, the longest
  and widest words, and text that looks like markup. Each card was well-formed XML, with every name,
  belonging, place, year of loss or of moving away, address and dedication as typed. On 750 of them,
  taking out the dedication changed nothing above the foot.
- **Faulty files:** the edges of the years and lengths, repeated lines, other encodings and line
  ends, a file cut at every byte, and one of 50 MB. Each was read or refused as README.md says.
  Shuffling a file's lines gave the same card.
- **Reading and saving:** links, pipes, folders, a full disk and seeds out of range. A save that
  failed partway was reported, and left the old file whole.
- **The map:** 6,000 cards, half of them imagined, were measured by a script of the reviewer's own.
  No arcs crossed, no label covered a dot, and no stone touched a dot, a label or a lost thing.
  Twenty were looked at in Chromium.
- **Words:** 1,000 of those families' cards were measured in Chromium, in Liberation Sans and DejaVu
  Sans. No word ran into another, or off its panel. Kerning adds less to a name or an address than
  the gap beside it. Eleven dedications, some on two lines, were each found and selected whole.
- **Time:** slow/mixes.py on new seeds, five hard mixes on 500 seeds each, and 12,000 more imagined
  cards. Each got a card, and the slowest took 1.4 seconds.

Not tried: Helvetica, Arial, or any browser but Chromium.

## 2027-01-07, at ebb0c75
A second review of the same code, which looked where the first didn't. **No bug found.**

### For the owner to decide
The two questions above are still open, and there's a third.

3. **The place where a thing landed can be mostly hidden.** NOTES.md has an ornament show about half
   of itself only if it holds no lost thing. One that holds something can be behind the shed or the
   greenhouse, with the thing itself covering much of the rest.
   - On card 104590, Gus's medal is "in the rain barrel", and a seventh of the barrel shows. The
     medal seems to be on top of the greenhouse.
   - On card 103636, Pia's toy rabbit is "on the doghouse", and a quarter of that shows. The rabbit
     seems to be on the shed.

   It happens to a place from a family file too. Of 6,000 cards, 16 showed under a third of such a
   place, and 74 under half. The thing, its arc and its panel were plain in those that I looked at.
   Should more have to show? That would give those seeds other arcs.

### What was tried
- **What covers what:** the maps of seeds 100000 to 105999, half of them with a family file, were
  painted part by part in Chromium, and their pixels counted. Only the fence, the hedge and dots
  covered the outer part of an exit's arrow, and 28% of it at most. Every hollow showed over half of
  its color. The young tree's line crossed no arc, lost thing, label or arrow, and 7 cards had no
  line. Each number was nearest to its own thing, and each arrow to its own sign.
- **The card against itself:** on those cards, each hollow had the seat and color that the key
  gives, and each lost thing had the name, color and kind of place that its panel gives. All 160
  pairs of a belonging and a place were looked at in their panels.
- **Older versions:** 4,000 of the cards were byte for byte as they were before dedications
  (dcee5fc), and the 2,000 imagined ones as they were before family files (f503743). Another locale
  and time zone changed nothing. Thirty cards with no seed given were redrawn from their numbers.
- **Small windows and paper:** 198 cards were measured at eight widths from 390 to 1,200 pixels, in
  Liberation Sans and DejaVu Sans. Of those, 96 had a dedication made of a pair of characters that's
  widest beside the room allowed for it. No words on a line touched. Chromium printed a card on one
  page.
- **Saving:** 16 runs saving to one file at once, and 400 runs killed near their end, always left
  one whole card.
- **Odd input:** other spellings of a seed, repeated options, file names that aren't UTF-8, escape
  codes and combining accents in a family file, and a card piped in as a family file. Each was read,
  or refused with a reason.

Still not tried: Helvetica, Arial, or any browser but Chromium.
