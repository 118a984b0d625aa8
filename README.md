# Solar Farm Line Diagram

This page is for a solar engineer. You describe a farm in a few lines, and it draws the line
diagram, tags every piece, and checks voltages and currents against the ratings that you type. It
checks your figures against each other, and not against any electrical code. Your text is kept in
your browser, and isn't sent anywhere.

## Running and building it

The page is written in Stet, whose pages are experimental. You need `stet` and Node 22.15 or later,
and the tests need Chromium.

- To run it, use `stet run --watch`, and open http://127.0.0.1:8080.
- To build it, use `stet release`, which proves it, tests it and writes the site to site/dist.
- To open what was built, you need a static web server, since the page doesn't run from a file.
  Serve site/dist at the top of a site. For instance, run
  `python3 -m http.server 8000 --bind 127.0.0.1 --directory site/dist`, and open
  http://127.0.0.1:8000.

## From a description to a printout

Replace the page's text with this.

```
site Fen Road: cold -12 C, margin 25 %

2 x inverter Central
  4 x box
    16 x string of 26 x Aurora
except INV2.JB4.S16: 28 panels

panel Aurora: power 550 W, max 1500 V
  voc 49.6 V, voc-temp -0.27 %/C, isc 14 A
string: max 1800 V, max 25 A
box: max 1500 V, max 315 A
inverter Central: max 1500 V, max 1250 A
```

The first line gives the coldest morning, and a margin to add to currents. The next four lay out the
farm, with an exception for one long row. The rest are figures from the datasheets, in which `max`
states a rating.

1. **Read the totals.** The farm has 3,330 panels and 1.83 MW, and peaks at 1,527.5 V on a cold
   morning. Of its pieces, 30 are overloaded, 0 are unchecked and 3,438 are within ratings.
2. **Find the overload.** The drawing folds identical branches into one symbol, and pressing a count
   such as ×16 unfolds it. The long row's panels, box and inverter are red there and in the text.
   Press `INV2.JB4` to see its checks and the sums behind them. It says "Cold-morning voltage is
   1,527.5 V, which is 27.54 V over the rating of 1,500 V." It also has a caution, since its strings
   are uneven.
3. **Mend it.** Change `28 panels` to `25 panels`. The peak falls to 1,418.4 V, and the page says
   "Every piece is within its stated ratings."
4. **Print it.** Your browser's Print gives the totals and the drawing. Press **Schedule** first,
   and it gives a table of 266 rows, which lists the pieces by tag. **SVG** downloads the drawing,
   **CSV** the Schedule, and **Save** your text.

The page never guesses a figure. This example gives no `vmp` or `imp`, so the details have a "?" for
those. Without `power 550 W` the farm's power reads "? kW", and without the line
`string: max 1800 V, max 25 A` its 128 strings are unchecked.

**Guide** explains the language, and **Examples** has five farms with made-up equipment.

## The rules that must always hold

The page reads your text into an *outline* of pieces and counts, and a set of figures. The proofs go
from those to each symbol's tags, loads and verdict. Two jobs are only tested, for every rule here:
reading the text, except where a rule says otherwise, and showing the answers on screen, on paper
and in the downloads.

1. **Branches fold just when they're identical all the way down.** It's proved that a symbol shows
   just what each of its pieces is, and that identical pieces in one parent share a symbol until
   they're unfolded. That the page starts folded, and what a press unfolds, are only tested.
2. **Counts are the same folded or unfolded.** It's proved that the symbols add up to the outline's
   count of every kind, that the total of panels is that count, and that the three verdicts' totals
   each count their own pieces and add up to the whole farm. That an unfolding is refused only when
   it's too large is only tested.
3. **Every tag is unique.** It's proved that no piece is on two symbols, that no two pieces' tags
   read the same, whether they're full or short, that each level has its own kind's letters, and
   that a folded tag such as `JB1–3,5.S2` names its own pieces and no others. The drawing's
   `JB1 etc.`, for a tag that's too long, is only tested.
4. **`short tags` changes nothing but tags.** It's proved that a short tag ends as its full one does
   and adds no level, and that tags are otherwise full. Which levels are left out, and that the
   pieces, folding, counts, loads, verdicts, cautions and marked lines stay the same, are only
   tested.
5. **An exception changes the pieces that it names, and no others.** That's proved of making one
   exception. That each is made under the right line and in the right order, and that none is
   refused without reason, are only tested.
6. **Voltages add along strings, and currents across branches.** Each load is proved to be as
   [Loads and verdicts](#loads-and-verdicts) says, and so are the Voc, Isc, Vmp and Imp in a piece's
   details. That no sum overflows is checked at run time, and tested on the largest farms.
7. **Equipment with no stated rating is unchecked, and no overload is hidden.** It's proved that a
   piece with no rating is unchecked, that each load is held against its own model's rating, and
   that one that's known to be over is an overload. It's also proved that a piece passes just if it
   has the ratings that it needs, and each load that's checked is fully known and within its rating.
8. **A missing figure is never guessed.** It's proved that a load is fully known just if all its
   figures are given, except that a missing margin counts as 0%, and that giving the rest can't
   lower a load that's checked. Which missing figure is named is only tested.
9. **Figures that no panel could have are mistakes.** It's proved that no accepted text has a
   `voc-temp` or `vmp-temp` outside −1 to −0.05 %/°C, a `vmp` over its model's `voc`, or an `imp`
   over its `isc`. That other figures are accepted is only tested.
10. **Panels go only in strings, and MPPTs only directly in inverters.** An MPPT holds only strings
    and boxes, and an inverter that has one holds only MPPTs. It's proved that no accepted text
    breaks this. That a text which keeps to it is accepted is only tested.
11. **Sharing an inverter's strings and boxes among MPPTs, in any way, never changes its panels,
    voltages, currents, power or input count.** This is proved.
12. **A caution never changes a verdict.** It's proved that `min`, `top` and `clip` can't change
    one. The cautions themselves are only tested.
13. **Overloads are marked in the drawing and in the text.** This is only tested.
14. **A load never reads on the wrong side of the figure that's written beside it.** The figure has
    all its digits, and the load has as many more than usual as it needs. This is only tested.
15. **Every printed Schedule and CSV gives the cold morning and the margin that its rows were worked
    out for.** This is only tested.
16. **Every line that isn't blank or a comment is taken into account, or is reported as a mistake.**
    A line that another overrides counts as taken into account. This is only tested.

## The other rules

### Lines and names

- Lines nest by the column that they're seen to begin in, with a tab stop at every fourth.
- A `#` begins a comment, which may hold anything. But after other words, a `#` that's directly
  followed by a digit is a mistake, as in `string #10 of 26 panels`.
- "Junction box" means just what "box" does, in any capitals and in the plural too.
- A model's name needs no figures. But a name with no line of figures is a mistake if it's like a
  count (`string x16`), is run into one (`4x16 strings`), or differs only in capitals from a model
  of its kind that has such a line. No model can be called `mppt` or `mppts`, in any capitals.
- One mistake is reported at a time: those of a `#` first, then of indenting, then of figures, then
  of the layout.

### Figures and the site

- Figures that nothing uses are fine, and spare commas among figures say nothing.
- The limits of rule 9 include their ends, and hold even for a model that nothing uses. Of two
  figures that clash, the later is the mistake.
- The site's figures go after its colon. Its name is a mistake if it has a `%`, or the word `margin`
  in any capitals and then a number, whatever blanks or punctuation part them. So `margin25` is a
  mistake, and `Margin Lane 2` is a name. A name such as `Hot 100` needs the colon after it.
- A later name for the site replaces an earlier one, and a site with none is "Solar farm". The
  downloads are named after it.

### Tags and folding

- A full tag is a path, such as `INV2.JB4.S16.P24`. The pieces in a parent share one run of numbers,
  whatever their kinds, so adding a line renumbers those after it.
- Identical pieces have the same kind and model, and hold identical pieces at the same numbers. So
  two boxes whose short rows have different numbers aren't folded together.
- With `short tags` among the site's figures, a piece that's alone in its parent is left out of the
  tags beneath it, so `T1.INV2.JB1.S3` can become `INV2.S3`. It's alone if its parent, which may be
  the site, holds nothing else once all exceptions are made, not even a spare. Nothing is
  renumbered.
- If a lone box's first piece is a box too, both would be `JB1`. So the outer one stays in front of
  the boxes that it holds, and `box of box of 3 strings` has `JB1`, `JB1.JB1` and `S1–3`. The same
  goes for transformers.
- Short tags are used wherever a tag is shown or searched for, and a piece's details add the full
  one if it differs. Exceptions and mistakes always have full tags.
- The words `short tags` can be in any capitals, and said twice. They're a mistake among the figures
  of anything but the site, and before its colon they're part of its name.

### Exceptions

- An exception gives a new model, or a new count of the kind that the piece holds. A smaller count
  keeps the first pieces, and a larger one repeats the last.
- A later or outer exception overrides another. A line that's indented under one is a mistake.
- An indented exception's tag must begin with a kind that its line holds directly, or that's written
  on that line or on one that it's inside. Its numbers count in the nearest line that holds that
  kind, or else in the site. So under the second of two lines of strings, `except S1` is on the
  first.

### Loads and verdicts

- Voltage ratings are held against Voc, corrected by `voc-temp` from 25 °C to `cold`. Current
  ratings are held against Isc plus the margin, with no correction for temperature. Both are rounded
  up to a millionth, and a load that equals its rating passes.
- A string has the sum of its panels' voltages and the highest of their currents. Anything above it
  has the highest voltage and the sum of the currents. Power always adds.
- A piece is loaded by what's beneath it, and a panel by its whole string. What a neighbor could
  feed back into it isn't modeled.
- To pass, a panel needs a rating in V, a transformer one in kVA, and the rest in both V and A.

### MPPTs

- An MPPT is loaded as a box is, takes `max` in V, A, kW and inputs, and borrows no figure from its
  inverter.
- An inverter's inputs are the strings and boxes that are plugged into it or into its MPPTs. It can
  also limit its MPPTs, as in `max 12 mppts`.
- An MPPT that holds nothing at all, not even an empty string, is drawn as "Spare". It counts as an
  MPPT, needs its ratings, and gets no caution.
- If a farm has MPPTs, they have a column in the drawing and a choice in **Unfold down to**.

### Cautions

- A string gets a caution if it has no panels, and is then left out of the next two checks.
- A box or an MPPT gets one if the strings beneath it differ by over 5%. An inverter doesn't, since
  its inputs may have their own trackers.
- An MPPT or an inverter gets one if a string's hot Vmp is under its `min`, if a string's cold Vmp
  is over its `top`, or if its working current is over its `clip`. That current is the sum of each
  string's lowest Imp, with no margin. If a figure is missing, the caution names that instead.
- An inverter that limits its MPPTs gets one if it holds strings or boxes directly, and then counts
  as having no MPPTs.
- The drawing and the Schedule say "Caution" beside any verdict, and the search finds that word.

### The page, printouts and downloads

- Dragging **Coldest morning** rewrites `cold` in the text, so you can see where overloads begin.
- A **Line** button scrolls to its line and puts the caret on it. So does **Add an exception**, for
  the line that it adds.
- A printed Schedule has every row that its search and filters let through, in the order on screen,
  and says so if they hold any back. It leaves out hidden columns, but never the verdicts. It's
  headed by the site's name, and the drawing's sentences on the cold morning and the margin.
- Every row of the CSV ends with `Cold °C` and `Margin %`, as plain numbers. With no cold morning
  the first is blank, and with no margin the second is 0.

## Limits

These are the limits on size and speed.

- A farm can have 20 million pieces, 12 levels, and 9,999 pieces in one parent.
- Exceptions can single out only so many branches. On 2,000 inverters that each have 12 different
  lines of MPPTs, about 650 of them reach that limit.
- The drawing unfolds to 1,500 symbols. The Schedule lists 4,000 rows, or 100,000 in a file, and
  past that identical pieces share a row. A farm that's larger even when it's folded is still shown
  whole.
- The largest drawings and printouts take seconds to appear, and a text of thousands of lines is
  slow to edit. A CSV can take minutes if hundreds of boxes or MPPTs each hold thousands of strings.
- The drawing cuts a model's name of over 20 characters to 19 and an ellipsis, and widens a column
  to fit its names and words. On paper, a drawing that's taller than a sheet begins on the second,
  and is cut wherever one ends.

These are known faults and gaps.

- An empty box gets no caution, so `box #A of 16 strings`, which is a box and a comment, can pass.
- A count that's spelled out is read as a model's name, so `sixteen strings` is one string.
- A flag beside a line can select an identical piece from another line.
- A model's name can't begin with a letter such as Ö, though it can have one later.
- A tab beside `of` is refused, with a message about a model's name.
- A control character in the site's name makes the downloaded SVG invalid.
- The Schedule's search doesn't find a piece that shares a row, such as `S7` in `S1–18`.
- Narrowing the window to 860 pixels or less goes back to the Diagram, and forgets the search.
- Undo in the text doesn't go back past a change that the page made, such as by the slider.

## The code

In site/src, reading/ has the language, farm/ has folding and tags, electrical/ has the sums and
checks, and report/ puts them together. None of those has a var or a view. drawing/ and views/ show
the state that's in source.stet, workspace.stet and selection.stet. Check a change with this
command.

    stet prove --thorough && stet test --thorough --scripts

Tests are filed by topic beside the code, and share the helpers in testing/. readme.tests follows
the example above, and report/generated.tests compares made-up farms with a plain model. That model,
in testing/plain_*.tests, and electrical/laws.stet say the rules again on purpose. Keep them apart
from the code, and make a change to a rule in all three.

No test sees a printout's colors or where its sheets break, a real PDF, a crash of the browser, or
any browser but Chromium.

The page uses Stet's look, code field, panes, data table, tabs, menus, dialogs, toasts, tooltips,
file button, icons and zoom buttons. It leaves three parts that might have fitted.

- `Zoomable` scales by the whole picture, so unfolding a group would shrink everything and move what
  was just pressed. The diagram scrolls instead.
- `tree_view` draws rows of text, and the tree here is the diagram itself.
- The data table's own markup loses its last columns on paper, so the printout is a plain table of
  the rows that the data table has chosen and sorted.
