# Reviews

## 2027-01-07, at c1489df
**No bug found.**

### For the owner to decide
Both of these are gaps that NOTES.md or README.md already names.

1. **`--out` can replace the family file itself.** `tmp/main 7 --family family.txt -o family.txt`
   exits 0 in silence, and family.txt is then the card. The same happens if `-o` names a link to it.
   What was typed is lost, and the card doesn't give back the years of birth. NOTES.md says that
   `--out` replaces a file that's already there. Should it refuse this one?
2. **In a fifth font, the longest words can touch.** With DejaVu Serif forced on a card, an address
   of 30 É's comes within a pixel of the title, and a long dedication of Ľ's runs 7 pixels into the
   request. It took a wide font and unlikely text, and doesn't happen in the two of the four named
   fonts that could be tried.

### What was tried
- **Families:** 3,000 generated files, with one to four children, years at each limit, the longest
  and widest words, and text that looks like markup. Each card was well-formed XML, with every name,
  belonging, place, year of loss or of moving away, address and dedication as typed. On 750 of them,
  taking out the dedication changed nothing above the foot.
- **Faulty files:** the edges of the years and lengths, repeated lines, other encodings and line
  ends, a file cut at every byte, and one of 50 MB. Each was read or refused as README.md says.
  Shuffling a file's lines gave the same card.
- **Reading and saving:** links, pipes, folders, a full disk and seeds out of range. A save that
  failed partway was reported, and left the old file whole.
- **The map:** 6,000 cards, half of them imagined, were measured by a script of the reviewer's own.
  No arcs crossed, no label covered a dot, and no stone touched a dot, a label or a lost thing.
  Twenty were looked at in Chromium.
- **Words:** 1,000 of those families' cards were measured in Chromium, in Liberation Sans and DejaVu
  Sans. No word ran into another, or off its panel. Kerning adds less to a name or an address than
  the gap beside it. Eleven dedications, some on two lines, were each found and selected whole.
- **Time:** slow/mixes.py on new seeds, five hard mixes on 500 seeds each, and 12,000 more imagined
  cards. Each got a card, and the slowest took 1.4 seconds.

Not tried: Helvetica, Arial, or any browser but Chromium.
