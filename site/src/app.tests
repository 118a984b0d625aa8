import test_tabs { css, open_blank_tab, open_tab }
import ./testing/browsing { drawn_tags, marked_words, open_with, shown_totals }
import ./testing/farms { small_farm }

with test_tabs

test "the first screen shows a farm, with its totals" {
  // It has 2 + 8 + 32 + 512 + 13,312 pieces.
  expect shown_totals(open_tab("/")) == ["13,312", "7.32 MW", "1,527.5 V", "30", "2", "13,834"]
}

test "the drawing shows each group's tags, loads and verdict" {
  tab = open_with(small_farm)
  expect shown_totals(tab) == ["70", "28 kW", "550 V", "1", "7", "72"]
  expect drawn_tags(tab) == [
    "INV1", "INV1.JB1", "INV1.JB1.S1–3", "INV1.JB1.S1–3.P1–10", "INV1.JB2", "INV1.JB2.S1–4",
    "INV1.JB2.S1–4.P1–10",
  ]
  expect tab.texts(css(".reading")).join(" ")
    == "550 V 87.5 A 550 V 37.5 A 550 V 12.5 A 550 V 550 V 50 A 550 V 12.5 A 550 V"
  expect tab.texts(css(".stamp")) == ["Unchecked", "Overloaded", "Unchecked"]
  expect tab.texts(css(".node.is-overloaded .tags")) == ["INV1.JB2"]
  expect tab.texts(css(".reading.is-overloaded")) == ["50 A"]
}

test "a mistake keeps the last drawing, and says that it's out of date" {
  tab = open_with("2 boxes")
  tab.paste("Description", "\n  4 str")
  expect tab.is_visible("Out of date until line 2 is mended") and drawn_tags(tab) == ["JB1–2"]
  tab.paste("Description", "ings")
  expect tab.count(css(".stale-notice")) == 0 and drawn_tags(tab) == ["JB1–2", "JB1–2.S1–4"]
}

test "a stray space before an exception is a mistake, and hides no overload" {
  line = "except T1.INV2.JB1.S16: 28 panels"
  tab = open_tab("/")
  tab.click("Line 12: Overloaded")
  tab.click("Line 12")
  tab.press("home")
  tab.press("space")
  expect tab.value("Description").lines()[11] == " {line}"
  expect tab.is_visible("Out of date until line 12 is mended") and tab.is_disabled("Download SVG")
  expect tab.has_text(css(".mistake"), "Nothing goes under an exception.")
  expect marked_words(tab) == line.replace(" ", "")
  tab.press("backspace")
  expect tab.count(css(".stale-notice, .mistake")) == 0 and not tab.is_disabled("Download SVG")
  expect shown_totals(tab) == ["13,312", "7.32 MW", "1,527.5 V", "30", "2", "13,834"]
}

test "an empty description says what to try" {
  tab = open_with("")
  expect tab.has_text(css(".drawing"), "Try “inverter of 4 strings of 20 panels”")
  tab.paste("Description", "inverter of 4 strings of 20 panels")
  expect shown_totals(tab) == ["80", "? kW", "? V", "0", "85", "0"]
}

test "the text outlasts a reload, and is the same in two tabs" {
  set_time_limit(120s)
  tab = open_tab("/")
  tab.type("Description", "2 boxes")
  tab.reload()
  expect tab.value("Description") == "2 boxes"
  other = open_tab("/")
  other.type("Description", "5 boxes")
  expect drawn_tags(tab) == ["JB1–5"]
  tab.type("Description", "6 boxes")
  expect other.value("Description") == "6 boxes"
}

// A page test can't kill the browser, which undoes the latest saves to every other area.
test "the text is kept in the area that outlasts a crash" {
  tab = open_with("2 boxes")
  tab.paste("Description", " B")
  expect tab.stored(:unsent, "description") == `"2 boxes B"`
}

test "a text that an earlier version kept is opened, until it's been changed" {
  tab = open_blank_tab()
  tab.store(:local, "description", `"2 boxes"`)
  tab.visit("/")
  expect tab.value("Description") == "2 boxes"
  for text in ["", "2 boxes", "box"] {
    tab.type("Description", text)
    tab.reload()
    expect tab.value("Description") == text
  }
}

test "the page fits a phone" {
  tab = open_tab("/")
  tab.resize(390, 800)
  tab.click("T1.INV2.JB1.S16.P1–28")
  expect tab.is_visible(css(".inspector")) and not tab.overflows_horizontally(css("html"))
  selected = tab.bounding_box(css("#selected"))
  expect 0.0 <= selected.x + selected.width / 2.0 <= 390.0
    and 0.0 <= selected.y + selected.height / 2.0 <= 800.0
}

test "nothing that's pressed or typed at random breaks the page" {
  set_time_limit(180s)
  open_with(small_farm).run_random_steps(60)
}

// A phone's window and a laptop's, whose pages are laid out differently.
const window_widths = [390, 1280]

test "a printout has the totals and the drawing, and no text or controls" {
  tab = open_with(small_farm)
  tab.resize(window_widths[each(0..2)], 800)
  tab.click("Unfold INV1.JB1.S1–3")
  tab.click("INV1.JB2, Overloaded")
  screen_only = [".masthead", ".editor", ".toolbar", ".inspector", "button"]
  expect screen_only.filter(part => not tab.is_visible(css(part))) == []
  tags = drawn_tags(tab)

  tab.set_printing(true)
  expect screen_only.filter(part => tab.is_visible(css(part))) == []
  expect shown_totals(tab) == ["70", "28 kW", "550 V", "1", "7", "72"]
  expect drawn_tags(tab) == tags and tags.size == 11
  expect tab.texts(css(".is-overloaded .stamp")) == ["Overloaded"]
}

test "the whole drawing is printed as wide as the paper, however it's zoomed and scrolled" {
  tab = open_with("30 boxes of string")
  tab.resize(window_widths[each(0..2)], 800)
  tab.click("Boxes")
  tab.click("Zoom in")
  tab.scroll_by(css("#drawing"), 200.0, 900.0)

  tab.set_printing(true)
  (paper, sheet) = (tab.bounding_box(css("html")), tab.bounding_box(css("#sheet")))
  above = tab.bounding_box(css(".totals"))
  expect sheet.x == paper.x and sheet.width == paper.width and sheet.height > 800.0
  expect (sheet.y - above.y - above.height).abs() < 1.0

  // A box around it that ended sooner would cut it off, and one that ended later would waste paper.
  for frame in tab.bounding_boxes(css(":has(#sheet)")) {
    expect (frame.y + frame.height - sheet.y - sheet.height).abs() < 1.0
  }
}

test "a printout that's out of date says so, without covering any of the farm" {
  tab = open_with(small_farm)
  tab.paste("Description", "\n2 bx")
  tab.set_printing(true)
  expect tab.is_visible("Out of date until line 9 is mended")
  notice = tab.bounding_box(css(".stale-notice"))
  expect not tab.bounding_boxes(css(".totals, #sheet")).any(part => part.overlaps(notice))
}
