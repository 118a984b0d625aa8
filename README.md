# Solar Farm Line Diagram

Describe a solar farm in a few lines, and this page draws its line diagram, tags every piece, and
checks voltages and currents against the ratings that you type. It has no server, and keeps your
text in the browser. It's written in Stet, whose pages are experimental.

    site Larkfield: cold -12 C, margin 25 %

    4 x inverter Central
      4 x box
        16 x string of 26 x Aurora
    except INV2.JB4.S16: 24 panels

    panel Aurora: voc 49.6 V, voc-temp -0.27 %/C, isc 14 A, max 1500 V
    inverter Central: max 1500 V, max 1250 A

- **Guide** explains the language, and **Examples** has five farms with made-up equipment.
- Every line that isn't blank or a comment is taken into account, or reported as a mistake. Nothing
  goes under an exception, so a line that's indented under one is a mistake.
- `#` begins a comment, which may hold anything. But after other words, a `#` that's directly
  followed by a digit is a mistake, as in `string #10 of 26 panels`.
- The site's figures go after its colon. A site's name that has a `%`, or the word `margin` in any
  capitals and then a number, is a mistake, with a colon or without. Blanks and punctuation between
  the two don't matter, so `margin = 25` and `margin25` are mistakes, and `Margin Lane 2` is a name.
- `voc-temp` and `vmp-temp` go from −1 to −0.05 %/°C, with both ends included. A panel model's `vmp`
  over its `voc`, or its `imp` over its `isc`, is a mistake at whichever is written later, even if
  nothing uses the model. Equal figures are fine, and so is giving only one.
- A model's name needs no figures, and figures that nothing uses are fine. But a name with no line
  of figures is a mistake if it's like a count (`string x16`), is run into one (`4x16 strings`), or
  differs only in capitals from a model of its kind that has such a line (`box jb16` for `JB16`).
- An indented exception's tag begins with a kind that its line holds directly, or that's written on
  that line or on one that it's inside. Anything else is a mistake.
- Lines nest by the column that they're seen to begin in, with a tab stop at every fourth.
- "junction box" and "junction boxes" mean just what "box" and "boxes" do, in any capitals.
- Press a count such as ×16 to unfold it, or a symbol to see its checks and the sums behind them.
- A **Line** button, in those details or beside a mistake, scrolls to that line and puts the caret on
  it. So does **Add an exception**, for the line that it adds.
- A string with no panels gets a caution, and so does an inverter that's under its `min`. A caution
  doesn't change a verdict. The drawing and the Schedule say "Caution" beside any verdict, and the
  Schedule's search finds that word.
- Where a load is written beside a rating, `min`, `top` or `clip`, that figure has all its digits.
  The load has as many more than usual as it needs to read on its true side: over as over, under
  `min` as under, and passing as no more than the rating.
- Overloads are red in the drawing and in the text. Drag **Coldest morning** to see where they begin.
- **Schedule** lists the pieces by tag. Download it as CSV, or the drawing as SVG, or print the page.
- A printed Schedule has every row that its search and filters let through, in the order on screen,
  and says so if they hold any back. It leaves out hidden columns, but never the verdicts. Above its
  table are the site's name, and the drawing's sentences on the cold morning and the margin.
- Every row of the CSV ends with `Cold °C` and `Margin %`, as plain numbers. With no cold morning the
  first is blank, and with no margin the second is 0.

Two rules must always hold:

- A load never reads on the wrong side of the figure that's written beside it.
- Every printed Schedule and CSV gives the cold morning and margin that its rows were worked out for.

To run it, use `stet run --watch`. `stet release` writes the site to site/dist.

## String inverters

    2 x inverter
      11 x mppt of 2 strings of 26 panels
      mppt
    except INV2.MPPT5.S1: 25 panels

    mppt: max 1500 V, max 40 A, min 500 V, top 1300 V, clip 30 A
    inverter: max 1500 V, max 400 A, max 24 inputs, max 12 mppts

- An `mppt` goes only directly in an inverter, and holds strings, boxes or both. An inverter that has
  one holds only MPPTs. Neither `mppt` nor `mppts`, in any capitals, can be a model's name.
- It's loaded as a box is, takes `max` in V, A, kW and inputs, and borrows no figure from its
  inverter. It gets a caution if the strings beneath it differ by over 5%.
- An inverter's inputs are the strings and boxes that are plugged into it or into its MPPTs. It's
  overloaded if it has more MPPTs than its `max 12 mppts`. If it states that but holds strings or
  boxes directly, it gets a caution.
- An MPPT that holds nothing is drawn as "Spare". It counts as an MPPT, needs its ratings, and gets
  no caution.
- An MPPT or an inverter gets a caution if a string's hot Vmp is under its `min`, if a string's cold
  Vmp is over its `top`, or if its working current is over its `clip`. That current is the sum of
  each string's lowest Imp, with no margin. If a figure is missing, the caution names that instead.
- MPPTs have a column to themselves in the drawing, and a choice in **Unfold down to**. A farm with
  none has neither.

Three rules must always hold:

- Sharing an inverter's strings and boxes among MPPTs, in any way, never changes its panels,
  voltages, currents, power or input count.
- `min`, `top` and `clip` never change a verdict.
- A description from before there were MPPTs keeps its pieces, tags, folding, loads, verdicts and
  cautions, so long as it's still accepted. It isn't if it has a model called `mppt` or `mppts`, a
  margin in the site's name, or a panel's figures that are outside the limits above.

## Short tags

    site Fen Road: cold -10 C, short tags

With `short tags` among the site's figures, a piece that's alone in its parent is left out of the
tags of everything beneath it. So with one transformer, and one box in the inverter,
`T1.INV2.JB1.S3` becomes `INV2.S3`.

- "Alone" means that its parent holds nothing else of any kind, once all exceptions are made. The
  site counts as a parent, and a spare or an empty piece counts like any other.
- A tag still ends with the piece's own letters and number, as in `T1` and `INV2.JB1`. Nothing is
  renumbered.
- If a lone box's first piece is a box too, both would be `JB1`. So there the outer box stays in front
  of the boxes that it holds, in each tag that has one of them. `box of 2 boxes of 3 strings` has
  `JB1`, `JB1.JB1–2` and `JB1.JB1–2.S1–3`, and `box of box of 3 strings` has `JB1`, `JB1.JB1` and
  `S1–3`. The same goes for a lone transformer whose first piece is a transformer.
- The drawing, the findings, the flags beside the text, the Schedule and its search, the printout and
  both downloads have the short tags. Pressing a piece shows its full tag too, if that differs.
- Exceptions are written with full tags, and **Add an exception** and mistakes give full tags.
- It can be in any capitals, and said twice. Among the figures of anything else, it's a mistake.
  Before the site's colon, or with none, those words are part of the site's name.

Three rules must always hold:

- `short tags` never changes the farm's pieces, folding, counts, loads, verdicts, cautions or marked
  lines.
- Without it, every tag is a full one.
- Every tag is still unique.

## What the brief left open

The page checks your figures against each other, and not against any electrical code. The owner has
confirmed the first three of these choices, and those on an indented exception's numbers, the site's
name, spare commas, spare MPPTs, an MPPT's caution for 5% and an empty inverter. An engineer should
look over the rest.

- Voltage ratings are held against Voc on the cold morning, and current ratings against Isc plus
  the site's margin. No temperature, coefficient or margin is assumed, and Isc isn't corrected for
  temperature. A load that equals its rating passes.
- A piece is loaded by what's beneath it, and a panel by its whole string. Voltage or current that
  a neighbor could feed back into it isn't modeled. A box gets a caution if its strings differ by
  over 5%. An inverter doesn't, since its inputs may have their own trackers.
- A string, a box, an MPPT or an inverter needs both a voltage and a current rating to pass.
- "Identical" means the same kind and model name, with identical pieces at the same numbers. So two
  boxes whose short rows have different numbers aren't folded together.
- A tag is a path, such as `INV2.JB4.S16.P24`. The pieces in a parent share one run of numbers,
  whatever their kinds, so adding a line renumbers those after it.
- An indented exception's numbers count in the nearest line that holds its tag's first kind, or
  else in the site. So under the second of two lines of strings, `except S1` is on the first.
- A line that's overridden counts as taken into account, and isn't a mistake. A later or outer
  exception overrides another, and a later name for the site replaces an earlier one. Spare commas
  among figures say nothing, even on a line of their own.
- An MPPT that holds only an empty string or box isn't a spare. Strings with no panels are left out
  of `min`, `top`, `clip` and the 5%. An MPPT and a box beneath it can each get the caution for 5%.
- An inverter that holds strings or boxes directly counts as having no MPPTs, and one that holds
  nothing gets no caution for that.

## The rules, and what's proved

The page reads your text into an *outline* of pieces and counts, and a set of figures. The proofs go
from those to each symbol's tags, loads and verdict. Two jobs are only tested, for every rule below:

- **Reading the text,** with its counts, names, figures, units and exceptions. The parts that are
  proved are where panels and MPPTs can go, and the limits on a panel's figures.
- **Showing the answers,** in the drawing, the findings, a piece's details, the Schedule, the
  printout and the downloads. That includes rounding them, and the sums that are written out.

| Rule | Proved | Also only tested |
|-|-|-|
| An exception changes the pieces that it names, and no others. | Making one exception gives each piece that it names the new model or count, and leaves the rest as they were. The count must be of the kind that the piece holds. A smaller count keeps the first pieces, and a larger one repeats the last. | That every exception in the text is made, under the right line and in the right order. That none is refused without reason. |
| Branches fold just when they're identical all the way down. | Every piece that a symbol stands for is, in the outline, just what that symbol shows, down to its last panel. Identical pieces in one parent are always in one group, which has one symbol while nothing is unfolded. | That the page starts folded, and which groups a press unfolds. |
| Panel counts are the same folded or unfolded. | However the farm is unfolded, its symbols add up to the outline's number of panels, and of each other kind. The total of panels is that number too. The overloaded, unchecked and passing totals each count their own pieces, and add up to the whole farm. | That an unfolding is refused only when it's too large. |
| Every tag is unique. | No piece belongs to two symbols, and no two pieces' tags read the same, whether they're full or short. A folded tag, such as `JB1–3,5.S2`, reads as its own pieces and no others, and so does its short form. Each level has the letters of its piece's kind. | The drawing's `JB1 etc.`, for a tag that's too long. |
| `short tags` leaves lone pieces out of tags, and changes nothing else. | A short tag ends as its full one does, and has no level that the full one lacks. Without `short tags`, every tag is full. The other proofs here hold with it or without. | That lone pieces are left out, and no others. That a text has the same pieces, folding, counts, loads, verdicts, cautions and marked lines with it as without. |
| Equipment with no stated rating is unchecked. | A piece with no rating is unchecked. A piece passes just if it has the ratings that it needs, and each load that's checked is fully known and within its rating. A load that's known to be over is always an overload. | |
| Each load is held against its own rating. | A piece is checked for each rating that its own model has or needs: cold voltage against volts, design current against amps, and so on. It's loaded by what's beneath it, and a panel by its own string. No text puts a panel anywhere but in a string. | |
| Voltages add along strings, and currents across branches. | A string has the sum of its panels' cold voltages and the highest of their design currents. Anything above it has the highest voltage and the sum of the currents. Power always adds. A panel's cold voltage is its Voc, corrected by `voc-temp` from 25 °C to `cold`, and its design current is its Isc plus the margin. Both are rounded up to a millionth. The sums of Voc, Isc, Vmp and Imp in a piece's details are proved too. | |
| A missing figure is never guessed. | A load is fully known just if every figure that it needs is given, except that a missing margin counts as 0%. Giving the missing figures can't lower a load that's checked. | Which missing figure is named. |
| Figures that no panel could have are mistakes. | No text that's accepted gives a model a `voc-temp` or `vmp-temp` outside −1 to −0.05 %/°C, a `vmp` over its `voc`, or an `imp` over its `isc`. | That figures within those limits are accepted, and where each mistake is marked. |
| An MPPT goes only in an inverter, which then holds only MPPTs. | No text that's accepted breaks that, or puts anything but strings and boxes in an MPPT. | That a text which keeps to it is accepted, and what each mistake says. |
| Sharing strings and boxes among MPPTs doesn't change their inverter. | An inverter's input count is that of the strings and boxes on it or on its MPPTs. However those are ordered or shared among MPPTs, or with no MPPTs, it has the same panels, voltages, currents and power. Sharing never changes whether a load is fully known. | |
| `min`, `top` and `clip` never change a verdict. | Two sets of figures that differ only in those give each piece the same verdict. | |
| Overloads are marked in the drawing and in the text. | Nothing. | All of it. |

Cautions are only tested. So are the rule on the site's name, the digits of a load beside its figure,
and the cold morning and margin on a printed Schedule and in the CSV. That no sum overflows is
checked at run time, and tested on the largest farms and figures.

report/generated.tests compares made-up farms with a plain model that lists every piece. They have
every nesting, several models, both sorts of exception, missing figures, and ratings at a load or
just under it. It compares their tags, folding, loads, verdicts, cautions, totals, schedules, marked
lines and refused exceptions. It also checks that their short tags leave out every lone piece, unless
two tags would then be the same. drawing/wiring.tests follows their drawn wires, and checks that long
names and words such as "Caution" touch nothing. Another test checks that each line of a generated
description changes the farm or its figures, or is refused.

That a description from before MPPTs means what it did is only tested: the earlier tests keep their
answers, and 3,000 made-up farms were once put through the old code and the new by hand.

The page tests run in Chromium. Those of the printout see what's on it and where, but not its colors
or where its sheets break. That a real PDF has every row of the Schedule, and that the text outlasts
a crash of the browser, were tried by hand.

    stet prove --thorough && stet test --thorough --scripts

## Limits

A farm can have 20 million pieces, 12 levels, and 9,999 pieces in one parent. The drawing unfolds
to 1,500 symbols, and one that large takes seconds to appear. The schedule lists 4,000 rows, or
100,000 in a file, and past that identical pieces share a row. A farm that's over those sizes even
when it's folded is still shown whole. A schedule of 4,000 rows takes seconds to lay out for print.
A CSV can take minutes if hundreds of boxes or MPPTs each hold thousands of strings.

The drawing has a model's name whole up to 20 characters, and widens its column to fit. A longer
name is cut to 19 and an ellipsis. A column widens too where a piece has two words under it, such as
"Overloaded" and "Caution".

A drawing that's taller than a sheet of paper begins on the second, and is cut wherever one ends.
One mistake is reported at a time: those of a `#` first, then of indenting, then of figures, then of
the layout. Undo in the text doesn't go back past a change that the page made, such as by the slider.

## The code

In site/src, farm/ has folding and tags, electrical/ has the sums and checks, reading/ has the
language, and report/ puts them together. None of those has a var or a view. drawing/ and views/
show the state that's in source.stet, workspace.stet and selection.stet.

electrical/laws.stet and report/plain_*.tests say the rules again, for the claims and for the tests.
They're kept apart from the code on purpose, so a change to a rule is made in all three.

The page uses Stet's look, code field, panes, data table, tabs, menus, dialogs, toasts, tooltips,
file button, icons and zoom buttons. It leaves three parts that might have fitted:

- `Zoomable` scales by the whole picture, so unfolding a group would shrink everything and move
  what was just pressed. The diagram scrolls instead.
- `tree_view` draws rows of text, and the tree here is the diagram itself.
- The data table's own markup isn't used on paper, where a wide one loses its last columns. The
  printout is a plain table of the rows that the data table has chosen and sorted.
