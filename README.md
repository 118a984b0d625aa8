# Solar Farm Line Diagram

Describe a solar farm in a few lines, and this page draws its line diagram, tags every piece, and
checks voltages and currents against the ratings that you type. It has no server, and keeps your
text in the browser. It's written in Stet, whose pages are experimental.

    site Larkfield: cold -12 C, margin 25 %

    4 x inverter Central
      4 x box
        16 x string of 26 x Aurora
    except INV2.JB4.S16: 24 panels

    panel Aurora: voc 49.6 V, voc-temp -0.27 %/C, isc 14 A, max 1500 V
    inverter Central: max 1500 V, max 1250 A

- **Guide** explains the language, and **Examples** has four farms with made-up equipment.
- Every line that isn't blank or a comment is taken into account, or reported as a mistake. Nothing
  goes under an exception, so a line that's indented under one is a mistake.
- "junction box" and "junction boxes" mean just what "box" and "boxes" do, in any capitals.
- Press a count such as ×16 to unfold it, or a symbol to see its checks and the sums behind them.
- Overloads are red in the drawing and in the text. Drag **Coldest morning** to see where they begin.
- **Schedule** lists the pieces by tag. Download it as CSV, or the drawing as SVG, or print the page.

To run it, use `stet run --watch`. `stet release` writes the site to site/dist.

## What the brief left open

The page checks your figures against each other, and not against any electrical code. The owner has
confirmed the first three of these choices, and an engineer should look over the rest.

- Voltage ratings are held against Voc on the cold morning, and current ratings against Isc plus
  the site's margin. No temperature, coefficient or margin is assumed, and Isc isn't corrected for
  temperature. A load that equals its rating passes.
- A piece is loaded by what's beneath it, and a panel by its whole string. Voltage or current that
  a neighbor could feed back into it isn't modeled. A box gets a caution if its strings differ by
  over 5%. An inverter doesn't, since its inputs may have their own trackers.
- A string, a box or an inverter needs both a voltage and a current rating to pass.
- "Identical" means the same kind and model name, with identical pieces at the same numbers. So two
  boxes whose short rows have different numbers aren't folded together.
- A tag is a path, such as `INV2.JB4.S16.P24`. The pieces in a parent share one run of numbers,
  whatever their kinds, so adding a line renumbers those after it.
- A line that's overridden counts as taken into account, and isn't a mistake. A later or outer
  exception overrides another, and a later name for the site replaces an earlier one. Spare commas
  among figures say nothing, even on a line of their own.

## The rules, and what's proved

The proofs start from the outline, which is what the text says once its exceptions are applied.

| Rule | Proved | Only tested |
|-|-|-|
| Branches fold only when they're identical all the way down. | Every piece that a symbol stands for is, in the outline, just what that symbol shows, down to its last panel. | That identical branches do get folded. |
| Panel counts are the same folded or unfolded. | At any unfolding that's accepted, the symbols' panels add up to the outline's. So does the count of all the panels. | That an unfolding is refused only when it's too large. |
| Every tag is unique. | No piece belongs to two symbols, and no two pieces' tags read the same. | How a group's tags are abbreviated, as in `JB1–3,5`. |
| Equipment with no stated rating is unchecked. | That rule. Also, nothing passes unless each load that it's checked for is fully known and within its rating, and a load that's known to be over always counts as an overload. | That each check is given the right load. |
| Voltages add along strings, and currents across branches. | Each sum, highest or lowest is exact, and passes on any missing figure. A panel's cold voltage follows the formula, rounded up to a microvolt. | Which of those is used where, and with which figures. |

Reading the text, applying exceptions, marking the text, cautions, downloads and all that's drawn
are only tested. One test compares generated farms, from text to verdicts, with a plain model that
lists every piece. Another checks that each line of a generated description changes the farm or its
figures, or is refused. The page tests run in Chromium.

    stet prove --thorough && stet test --thorough --scripts

## Limits

A farm can have 20 million pieces, 12 levels, and 9,999 pieces in one parent. The drawing unfolds
to 1,500 symbols, and one that large takes seconds to appear. The schedule lists 4,000 rows, or
100,000 in a file, and past that identical pieces share a row. Only the first mistake in a text is
reported.

## The code

In site/src, farm/ has folding and tags, electrical/ has the sums and checks, reading/ has the
language, and report/ puts them together. None of those has a var or a view. drawing/ and views/
show the state that's in source.stet, workspace.stet and selection.stet.

The page uses Stet's look, code field, panes, data table, tabs, menus, dialogs, toasts, tooltips,
file button, icons and zoom buttons. It leaves two parts that might have fitted:

- `Zoomable` scales by the whole picture, so unfolding a group would shrink everything and move
  what was just pressed. The diagram scrolls instead.
- `tree_view` draws rows of text, and the tree here is the diagram itself.
