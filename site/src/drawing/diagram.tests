import test_tabs { BrowserTab, css, open_tab }
import ../testing/browsing { drawn_tags, open_with }
import ../testing/farms {
  one_transformer, small_farm, two_inverters, with_mppt_figures, with_short_tags, with_spares,
}

with test_tabs

test "a string that goes straight to an inverter isn't wired to the box beside it" {
  tab = open_with("inverter\n  box of string\n  string")
  bus = tab.bounding_box(css(".bus"))
  inverter = tab.bounding_box(css(`[aria-label="INV1, Unchecked"] .symbol`))
  box = tab.bounding_box(css(`[aria-label="INV1.JB1, Unchecked"] .symbol`))
  expect inverter.x < bus.x < box.x
}

test "a string at the margin isn't wired to the box above it" {
  tab = open_with("inverter of box of string\nstring")
  inverter = tab.bounding_box(css(`[aria-label="INV1, Unchecked"] .symbol`))
  expect tab.bounding_box(css(".bus")).x < inverter.x
}

test "tags that are too long to draw still read differently" {
  tab = open_with(
    "40 boxes of string\nexcept JB2,4,6,8,10,12,14,16,18,20,22,22,24,26,28,30: 2 strings"
  )
  expect drawn_tags(tab) == ["JB1 etc.", "JB1.S1 etc.", "JB2 etc.", "JB2.S1 etc."]
}

test "an overload is among the readings, even if it's neither volts nor amps" {
  tab = open_with("box: max 2 inputs\nbox of 3 strings")
  expect tab.texts(css(".reading.is-overloaded")) == ["3 inputs"]
}

test "each gauge is filled by its share of the rating" {
  tab = open_with(
    "panel: isc 10 A\nbox: max 40 A\nbox of string of panel\nbox of 5 strings of panel"
  )
  expect tab.attribute(css(`[aria-label="JB1, Unchecked"] .used`), "width") == "7"
  expect tab.attribute(css(`[aria-label="JB2, Overloaded"] .used`), "width") == "30"
  expect tab.count(css(".gauge")) == 2
}

test "the drawing names its models, and the conditions that its loads are for" {
  tab = open_with(small_farm)
  expect tab.texts(css(".model")).join("") == "IBABA"
  expect tab.texts(css(".title-block text")) == [
    "Plot, 70 panels",
    "Voltages are open-circuit, on a morning of −15 °C. Currents are short-circuit, with a margin of 25 %.",
  ]
}

test "each box with an odd row is drawn with a caution, even the one that's overloaded" {
  tab = open_tab("/")
  expect tab.texts(css(".node:has(.is-caution) .tags")) == ["T1.INV2.JB1", "T1.INV2.JB4"]
  expect tab.texts(css(`[aria-label="T1.INV2.JB1, Overloaded"] .stamp`))
    == ["Overloaded", "Caution"]
  expect tab.texts(css(`[aria-label="T1.INV2.JB4, Within ratings"] .stamp`)) == ["Caution"]
}

test "the heading of a column with several kinds doesn't run into the next" {
  headings = open_with("transformer of inverter\ninverter\nbox").bounding_boxes(css(".heading"))
  expect headings.size == 3 and not headings[1].overlaps(headings[2])
}

test "headings, tags and the title stay apart and on the sheet, however long they are" {
  set_time_limit(120s)
  name = each("Plot", "Wide Meadow Community Farm, ".repeat(5))
  layout = each(
    "transformer\ninverter\nbox\nstring",
    "transformer\n  transformer of 900 inverters of 900 boxes\n  inverter\ninverter of box\nbox",
  )
  tab = open_with("site {name}\n{layout}")
  sheet = tab.bounding_box(css("#sheet"))
  labels = tab.bounding_boxes(css(".heading, .tags, .title-block text"))
  expect labels.size >= 8
  for at, label in labels {
    expect label.x + label.width <= sheet.x + sheet.width
    expect not labels[..at].any(other => other.overlaps(label))
  }
}

test "two models whose names end differently are drawn differently, in the SVG too" {
  tab = open_with("""
    inverter SUN2000-330KTL-H1-EU
      box
        2 x string of 10 x panel JKM580N-72HL4-V
        2 x string of 10 x panel JKM580N-72HL4-BDV
    """)
  names: List<Text> = ["SUN2000-330KTL-H1-EU", "JKM580N-72HL4-V", "JKM580N-72HL4-BDV"]
  expect tab.texts(css(".model")).filter(name => name != "") == names
  tab.click("Download SVG")
  expect names.all(name => tab.downloads()[0].text().contains(">{name}</text>"))
}

test "a name of 20 characters is drawn whole and in its own cell, whatever they are" {
  set_time_limit(120s)
  ascii = List.filled_by(94, at => "{Char(u8(33 + at))}").filter(it => it is not "#" | ":")
  names = (ascii + ["é", "e\u{301}", "Œ", "Щ", "—", "東", "🌞"]).map(it => "N{it.repeat(19)}")
  tab = open_with(names.map(name => "box {name}\n").join(""))
  expect tab.texts(css(".model")) == names and tab.count(css(".model[textLength]")) == 0
  (cells, readings) = (tab.bounding_boxes(css(".target")), tab.bounding_boxes(css(".reading")))
  for at, drawn in tab.bounding_boxes(css(".model")) {
    expect (names[at], drawn.x + drawn.width < cells[at].x + cells[at].width) == (names[at], true)
    expect drawn.height > readings[0].height - 0.5
  }
}

test "a name of over 20 characters is cut, and shows that it is" {
  expect open_with("box SUN2000-330KTL-H1-EU2").texts(css(".model")) == ["SUN2000-330KTL-H1-E…"]
}

fn stamps_at(tab: BrowserTab, tags: Str) -> List<Text> {
  tab.texts(css(`.node[aria-label^="` + tags + `, "] .stamp`))
}

test "an MPPT that holds nothing is drawn as a spare, and still needs its ratings" {
  tab = open_with(with_mppt_figures("{with_spares}\n  mppt Other\n  mppt of string"))
  expect tab.texts(css(".stamp")).count(word => word == "Spare") == 2
  expect stamps_at(tab, "INV1.MPPT10–12") == ["Spare"]
  expect stamps_at(tab, "INV1.MPPT13") == ["Unchecked", "Spare"]
}

test "an MPPT with no ratings and a short row is drawn with both words" {
  text = with_mppt_figures("{two_inverters}\nexcept INV1.MPPT1.S2: 24 panels")
  tab = open_with(text.replace("mppt: max 1500 V, max 40 A", ""))
  expect stamps_at(tab, "INV1.MPPT1") == ["Unchecked", "Caution"] and stamps_at(tab, "INV1") == []
}

test "the tags of MPPTs that odd ones part don't run into the next column's" {
  set_time_limit(120s)
  odd = each("5", "5,9", "2,4,8", "3,6,9,12", "2,9,13", "2,4,6,8,10", "9,13", "11,14,17")
  tab = open_with("inverter of 20 mppts of 2 strings of 26 panels\nexcept INV1.MPPT{odd}: 1 string")
  tags = tab.bounding_boxes(css(".tags"))
  expect tags.size == 7
  for at, tag in tags { expect not tags[..at].any(other => other.overlaps(tag)) }
}

test "short tags are drawn and announced, folded or not, and follow an edit" {
  tab = open_with(with_short_tags(one_transformer))
  expect drawn_tags(tab)
    == ["T1", "INV1–2", "INV1–2.JB1–3", "INV1–2.JB1–3.S1–4", "INV1–2.JB1–3.S1–4.P1–26"]
  tab.click("Unfold INV1–2")
  tab.click("Unfold INV2.JB1–3")
  expect drawn_tags(tab).last() == "INV2.JB3.S1–4.P1–26"
  expect tab.is_visible("INV2.JB3, Within ratings")
  tab.click("Fold INV2.JB3 into INV2.JB1–3")
  expect drawn_tags(tab)[5..7] == ["INV2", "INV2.JB1–3"]

  // What's unfolded stays so, though its tags change.
  tab.paste("Description", "\ntransformer")
  expect drawn_tags(tab)[5..7] == ["T1.INV2", "T1.INV2.JB1–3"]
}

test "a tag that's too long to draw in full is drawn whole if it's short enough" {
  layout = "transformer of inverter of mppt of 24 strings\nexcept T1.INV1.MPPT1.S2,4,6,8,10,12,14,16,18,20,22: use Odd"
  tab = open_with(layout)
  expect drawn_tags(tab).last() == "T1.INV1.MPPT1.S2 etc."
  tab.paste("Description", "\nsite: short tags")
  expect drawn_tags(tab).last() == "S2,4,6,8,10,12,14,16,18,20,22"
}
