# Reviews

## 2027-01-08, at commit 0176671

I found no wrong load, verdict, count or tag, and no lost text. There are four small bugs, and some
gaps for the owner to decide on.

### What I tried

All of it was on the built page, in Chromium only.

- 592 made-up farms, with exceptions, MPPTs, missing figures and short tags, against a model written
  for this review. The totals agreed, and so did the CSV's tags, loads, verdicts and cautions. Where
  the ticket's short tags would clash, I checked only the totals and that each piece had a tag to
  itself. On a quarter of the farms, the drawing agreed with the CSV as groups were unfolded.
- Slips in counts, units, colons and indents, odd letters in names, and exceptions that override or
  empty one another.
- The largest figures on 20 million pieces. A 291 MW farm's CSV of 71,050 rows took 2 s. With 1,000
  exceptions on the 250 MW example, each key took 1.2 s.
- Two tabs, a reload, a killed browser, opening one file twice, canceling a replacement, Undo,
  dragging the slider, the Schedule's search, sort and filter, and printing at three window widths.

### Bugs, worst first

1. **A flag can lead to a piece from another line.** Type this, unfold down to Boxes, and press the
   flag beside line 2.

       2 boxes of 2 strings
       box of 2 strings
       box: max 1 input

   It should select JB3, the only box on that line. It selects JB1, whose details say "Line 1", and
   **Add an exception** then writes `except JB1: 2 strings`.

2. **A name that begins with a letter such as Ö is refused.** `string of 26 x panel Ökosol` should be
   accepted, as `Sökol` is, since it's one word that begins with a letter. The page says "A model's
   name is one word that begins with a letter."

3. **A caution for `min` can contradict itself.** This string falls to 849.98 V, so the caution is
   due, and should show a load that's under 850 V. It says "A string falls to 850 V when it's hot,
   below the minimum of 850 V."

       inverter of string of 26 panels
       site: hot 65 C
       panel: vmp 36.324 V, vmp-temp -0.25 %/C
       inverter: min 850 V

4. **A control character in the site's name spoils the SVG.** Put U+000B, which is Word's manual line
   break, between the words of `site Fen Road:`, and add a line `box`. The download should be a valid
   SVG, or the line a mistake. There's no mistake, and an XML parser refuses the file.

### For the owner to decide, worst first

These look deliberate, or README.md names them, but each could hurt.

- **A. Should a figure before the site's colon be a mistake?** It becomes part of the name, which can
  hide an overload. This says "Every piece is within its stated ratings." With the colon after
  `Fen`, the box is overloaded, at 120 A against 100 A.

      site Fen, margin 25 %: cold -15 C
      box of 8 strings of 26 panels
      panel: voc 50 V, voc-temp -0.25 %/C, isc 12 A, max 1500 V
      string: max 1500 V, max 25 A
      box: max 1500 V, max 100 A

  So does `site Fen 25 % margin`, with `cold -15 C` under it. Likewise `site Fen of 4 inverters` is
  just a name, and adds no inverters.
- **B. Should an empty box get a caution, as an empty string does?** With A's figures,
  `box #A of 16 strings of 26 panels` is an empty box and a comment. It has no panels, and "Every
  piece is within its stated ratings."
- **C. Should a count that's spelled out or mistyped be a mistake?** `box of sixteen strings of 26
  panels` has one string, of a model called "sixteen", and so too with `l6`. That string is
  unchecked, but the box passes.
- **D. Should the drawing name every overloaded piece?** Here 18 boxes are overloaded, and it says
  only `INV1.JB1 etc.` A printed drawing has no findings to say which they are.

      inverter of 30 boxes of 4 strings of 26 panels
      except INV1.JB2,4,7,9,11,14,16,19,22,25,28,30: 2 strings
      box: max 3 inputs

- **E. Should long names be told apart in the drawing?** `JAM72D40-580-GB-Bifacial-A` and
  `JAM72D40-580-GB-Bifacial-B` are both drawn as "JAM72D40-580-GB-Bif…".
- **F. Should the search find a piece that shares a row?** In the 250 MW example, the Schedule finds
  nothing for `T1.T3.INV1.JB2.S7`, which is in the row for `S1–18`. A notice does say that strings
  share rows.
- **G. Is the limit on exceptions high enough?** README.md doesn't give it. Put 12 lines of
  `mppt of 2 strings of N panels` under `2000 x inverter`, and shorten one row in every other
  inverter. The 658th is refused: "The exceptions single out too many branches."
- **H. Should the Schedule stay open when a tablet is turned?** Going from 1,440 pixels wide to 800
  goes back to the Diagram, and forgets the search.

README.md's slow CSV is real: that of `1000 boxes of 9999 strings` hadn't come after 400 s. No real
farm is like that.
