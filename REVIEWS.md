# Reviews

## 2027-01-08, at commit 0176671

I found no wrong load, verdict, count or tag, and no lost text. There are four small bugs, and some
gaps for the owner to decide on.

### What I tried

All of it was on the built page, in Chromium only.

- 592 made-up farms, with exceptions, MPPTs, missing figures and short tags, against a model written
  for this review. The totals agreed, and so did the CSV's tags, loads, verdicts and cautions. Where
  the ticket's short tags would clash, I checked only the totals and that each piece had a tag to
  itself. On a quarter of the farms, the drawing agreed with the CSV as groups were unfolded.
- Slips in counts, units, colons and indents, odd letters in names, and exceptions that override or
  empty one another.
- The largest figures on 20 million pieces. A 291 MW farm's CSV of 71,050 rows took 2 s. With 1,000
  exceptions on the 250 MW example, each key took 1.2 s.
- Two tabs, a reload, a killed browser, opening one file twice, canceling a replacement, Undo,
  dragging the slider, the Schedule's search, sort and filter, and printing at three window widths.

### Bugs, worst first

1. **A flag can lead to a piece from another line.** Type this, unfold down to Boxes, and press the
   flag beside line 2.

       2 boxes of 2 strings
       box of 2 strings
       box: max 1 input

   It should select JB3, the only box on that line. It selects JB1, whose details say "Line 1", and
   **Add an exception** then writes `except JB1: 2 strings`.

2. **A name that begins with a letter such as Ö is refused.** `string of 26 x panel Ökosol` should be
   accepted, as `Sökol` is, since it's one word that begins with a letter. The page says "A model's
   name is one word that begins with a letter."

3. **A caution for `min` can contradict itself.** This string falls to 849.98 V, so the caution is
   due, and should show a load that's under 850 V. It says "A string falls to 850 V when it's hot,
   below the minimum of 850 V."

       inverter of string of 26 panels
       site: hot 65 C
       panel: vmp 36.324 V, vmp-temp -0.25 %/C
       inverter: min 850 V

4. **A control character in the site's name spoils the SVG.** Put U+000B, which is Word's manual line
   break, between the words of `site Fen Road:`, and add a line `box`. The download should be a valid
   SVG, or the line a mistake. There's no mistake, and an XML parser refuses the file.

### For the owner to decide, worst first

These look deliberate, or README.md names them, but each could hurt.

- **A. Should a figure before the site's colon be a mistake?** It becomes part of the name, which can
  hide an overload. This says "Every piece is within its stated ratings." With the colon after
  `Fen`, the box is overloaded, at 120 A against 100 A.

      site Fen, margin 25 %: cold -15 C
      box of 8 strings of 26 panels
      panel: voc 50 V, voc-temp -0.25 %/C, isc 12 A, max 1500 V
      string: max 1500 V, max 25 A
      box: max 1500 V, max 100 A

  So does `site Fen 25 % margin`, with `cold -15 C` under it. Likewise `site Fen of 4 inverters` is
  just a name, and adds no inverters.
- **B. Should an empty box get a caution, as an empty string does?** With A's figures,
  `box #A of 16 strings of 26 panels` is an empty box and a comment. It has no panels, and "Every
  piece is within its stated ratings."
- **C. Should a count that's spelled out or mistyped be a mistake?** `box of sixteen strings of 26
  panels` has one string, of a model called "sixteen", and so too with `l6`. That string is
  unchecked, but the box passes.
- **D. Should the drawing name every overloaded piece?** Here 18 boxes are overloaded, and it says
  only `INV1.JB1 etc.` A printed drawing has no findings to say which they are.

      inverter of 30 boxes of 4 strings of 26 panels
      except INV1.JB2,4,7,9,11,14,16,19,22,25,28,30: 2 strings
      box: max 3 inputs

- **E. Should long names be told apart in the drawing?** `JAM72D40-580-GB-Bifacial-A` and
  `JAM72D40-580-GB-Bifacial-B` are both drawn as "JAM72D40-580-GB-Bif…".
- **F. Should the search find a piece that shares a row?** In the 250 MW example, the Schedule finds
  nothing for `T1.T3.INV1.JB2.S7`, which is in the row for `S1–18`. A notice does say that strings
  share rows.
- **G. Is the limit on exceptions high enough?** README.md doesn't give it. Put 12 lines of
  `mppt of 2 strings of N panels` under `2000 x inverter`, and shorten one row in every other
  inverter. The 658th is refused: "The exceptions single out too many branches."
- **H. Should the Schedule stay open when a tablet is turned?** Going from 1,440 pixels wide to 800
  goes back to the Diagram, and forgets the search.

README.md's slow CSV is real: that of `1000 boxes of 9999 strings` hadn't come after 400 s. No real
farm is like that.

## 2027-01-08, a second review, at commit bfe4a49

I looked where the first review didn't. I found no wrong verdict, count or tag, and no text lost
without warning. There are three more small bugs, and five more questions. They're numbered on from
those above, which are all still open, since no code has changed.

### What I tried

All of it was on the built page, in Chromium only.

- 300 made-up farms, each put through random unfolding, pressing, **Add an exception** and editing.
  Folded again, each had the same drawing, totals, findings and flags as a fresh load of its text.
  None of 374 added exceptions changed the farm before it was edited. All 1,187 sums that were
  written out in a piece's details came to their answers, and the findings counted every overload.
- Storage that's full or blocked, which both get a notice. Closing or reloading straight after a key,
  and going back to a tab that was left or frozen while another was edited.
- Opening files that are empty, cut short, or in other encodings. One in Latin-1 with `°C`, or in
  UTF-16 with a byte order mark, is refused as not plain text. Saving under odd names. **Save** does
  nothing if the site's name has 260 letters, though 240 work.
- The links from findings, mistakes and details, on a laptop and a phone. The slider by keyboard,
  among emoji and no-break spaces. Japanese input. The Schedule's page and filter across an edit.
- A farm with a line for every string. A key took 0.1 s at 925 lines, 0.6 s at 3,700 and 4 s at
  11,100, which is 75 MW.

### Bugs, worst first

5. **A "Line" button scrolls away from its line.** Open the page afresh in a window of 1,366 by 650,
   press T1, and then press **Line 4** in its details. Line 4 should stay in view. The text scrolls to
   lines 9 to 25, where the caret was before, and the caret is left out of sight on line 4. A second
   press shows the line. The button beside a mistake does the same, whenever the caret was far from
   it. **Open** a file with 40 lines of `box`, one of `bx` and 40 more of `box`, and press
   **Line 41**. At 1,440 by 900, it shows lines 57 to 82.

6. **A load can be shown on the wrong side of its rating.** This transformer carries 3,144 kVA, so it's
   rightly overloaded, and its load should read as more than its rating. The finding says "AC power is
   3.14 MVA, which is 2 kVA over the rating of 3.142 MVA."

       transformer of 3 inverters
       inverter: ac 1048 kVA
       transformer: max 3142 kVA

   It goes the other way too. With one inverter of `ac 3125 kVA` on a transformer of `max 3125 kVA`,
   the transformer rightly passes, but its details say "3.13 MVA of 3.125 MVA". Power and voltage do
   likewise, as in "1.1 MW of 1.101 MW" for an overload. This is like bug 3, but in the checks.

7. **A tab beside `of` is refused.** Put a tab on either side of the `of` in `box of 4 strings`, as a
   row pasted from a spreadsheet has. It should be read as a space, as it is between the line's other
   words. The page says "A model's name is one word that begins with a letter", though the line has
   no name.

### For the owner to decide, worst first

The cases use these figures.

    site: cold -15 C, margin 25 %
    panel: voc 50 V, voc-temp -0.25 %/C, isc 12 A, max 1500 V
    string: max 1500 V, max 25 A
    box: max 1500 V, max 100 A

- **I. Should a panel's figures be questioned when no panel could have them?** `string of 28 panels`
  is overloaded, at 1,540 V. With the coefficient typed as a fraction, `voc-temp -0.0025 %/C`, "Every
  piece is within its stated ratings." So it is with two figures swapped, as `voc 42 V, vmp 50 V`,
  though Vmp is never over Voc.
- **J. Should the Schedule's printout and CSV say what they were worked out for?** Neither gives the
  cold morning or the margin, and the printout doesn't name the site. Leave out `margin 25 %`, and
  `box of 8 strings of 26 panels` is printed as "Within ratings", at a "Design A" of 96 in place of
  120. Only the drawing says "with no margin".
- **K. Should an exception that's wholly overridden be pointed out?** README.md allows it. If the
  third line here was meant for S5, the overloaded row is gone, and nothing says that the second line
  now does nothing.

      box of 6 strings of 26 panels
      except JB1.S6: 28 panels
      except JB1.S6: 26 panels

- **L. Should there be a warning when a new line moves an exception?** README.md says that a new line
  renumbers those after it. Put `box of 4 strings of 20 panels` above these lines, and the short row
  moves from the second of their boxes to the first, with no notice.

      2 boxes of 4 strings of 26 panels
      except JB2.S4: 25 panels

- **M. Should a larger count repeat a piece that's itself an exception?** The Guide says that it
  repeats the last piece. So this has three short rows, S4 to S6, and with the exceptions the other
  way round it would have one. **Add an exception** always writes at the end of the text.

      box of 4 strings of 26 panels
      except JB1.S4: 24 panels
      except JB1: 6 strings

## Since then

Bugs 3, 5 and 6 are mended, and the owner has settled I, J and the margin in A. README.md has those
rules. The rest of A, and all the other bugs and questions, stay as they are.
