import test_tabs { css, open_tab }
import ../examples { Example }
import ../helpers { open_with, small_farm, totals, with_figures }

with test_tabs

test "the schedule lists each piece with its loads" {
  tab = open_with(small_farm)
  tab.click("Schedule")
  expect tab.count(css("tbody tr")) == 1 + 2 + 7 + 7
  expect tab.texts(css("tbody tr:nth-child(9) > *"))
    == ["INV1.JB2", "Junction box", "B", "40", "550.0", "50.0", "Overloaded"]
}

test "one string can be found among hundreds, and given an exception" {
  tab = open_tab("/")
  tab.click("Schedule")
  tab.paste(css(".schedule input[type=search]"), "T2.INV3.JB2.S7")
  tab.click("T2.INV3.JB2.S7")
  tab.click("Add an exception")
  expect tab.value("Description").ends_with("\nexcept T2.INV3.JB2.S7: 26 panels\n")
}

test "a very large farm's schedule says that its strings are folded" {
  tab = open_with(Example.mesa.source)
  tab.click("Schedule")
  expect tab.has_text(css(".schedule"), "too many strings to list one by one")
}

const under_minimum =
  "inverter\n  2 strings of 20 panels\ninverter: min 850 V, max 1500 V, max 100 A"

test "an inverter that's under its minimum is within ratings, with a caution" {
  tab = open_with(with_figures(under_minimum))
  expect totals(tab)[3..] == ["0", "0", "43"] and tab.has_text(css(".findings"), "falls to 720 V")
  tab.click("Schedule")
  expect tab.texts(css("tbody tr > :last-child"))
    == ["Within ratings Caution"] + List.filled<Text>(4, "Within ratings")
}
