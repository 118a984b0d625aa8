import test_tabs { css, open_tab }
import ../testing/browsing { drawn_tags, open_with, shown_totals }

with test_tabs

test "one example gives way to another at once, folded and with nothing selected" {
  tab = open_tab("/")
  tab.click("Boxes")
  tab.click("T1, Unchecked")
  tab.click("Examples")
  tab.click("Barn roof")
  expect shown_totals(tab)[0] == "51" and tab.count(css(".inspector")) == 0
  expect tab.texts(css(".levels [aria-pressed=true]")) == ["Folded"]
}

test "someone's own text is only replaced if they agree" {
  tab = open_with("2 boxes")
  (answer, panels) = each(("Cancel", "0"), ("Replace", "51"))
  tab.click("Examples")
  tab.click("Barn roof")
  tab.click(answer)
  expect shown_totals(tab)[0] == panels
}

test "a file from Windows opens, and one that isn't text is refused" {
  tab = open_tab("/")
  tab.add_file("farm.txt", "text/plain", "\u{feff}2 boxes\r\n  3 strings\r\n")
  tab.add_file("photo.txt", "text/plain", [0xff, 0xd8])
  tab.type(css("input[type=file]"), "farm.txt")
  tab.type(css("input[type=file]"), "photo.txt")
  expect tab.is_visible("That file isn't plain text.")
    and drawn_tags(tab) == ["JB1–2", "JB1–2.S1–3"]
}

test "every line of a file is read, however its lines end" {
  ending = each("\n", "\r\n", "\r")
  text = "3 strings of 10 panels # rows\nexcept S1: 28 panels\n"
  tab = open_with("")
  tab.add_file("farm.txt", "text/plain", text.replace("\n", ending))
  tab.type(css("input[type=file]"), "farm.txt")
  expect tab.value("Description") == text
  expect shown_totals(tab)[0] == "48"
}

test "a file with a mistake isn't shown beside the farm that it replaced" {
  tab = open_tab("/")
  tab.add_file("farm.txt", "text/plain", "2 bxes")
  tab.type(css("input[type=file]"), "farm.txt")
  expect tab.value("Description") == "2 bxes" and drawn_tags(tab) == []
}
