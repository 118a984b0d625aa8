import json
import test_tabs { css, open_tab }
import ../examples { Example }
import ../farm/tags { tag_text }
import ../helpers { open_with, small_farm, totals, with_figures }
import ../report/design { Design }
import ../report/findings { findings_in }
import ../report/plain_checks { write_figures }
import ../report/plain_farm { Writer, spelled_out }

with test_tabs

test "the schedule lists each piece with its loads" {
  tab = open_with(small_farm)
  tab.click("Schedule")
  expect tab.count(css("tbody tr")) == 1 + 2 + 7 + 7
  expect tab.texts(css("tbody tr:nth-child(9) > *"))
    == ["INV1.JB2", "Junction box", "B", "40", "550.0", "50.0", "Overloaded"]
}

test "one string can be found among hundreds, and given an exception" {
  tab = open_tab("/")
  tab.click("Schedule")
  tab.paste(css(".schedule input[type=search]"), "T2.INV3.JB2.S7")
  tab.click("T2.INV3.JB2.S7")
  tab.click("Add an exception")
  expect tab.value("Description").ends_with("\nexcept T2.INV3.JB2.S7: 26 panels\n")
}

test "a very large farm's schedule says that its strings are folded" {
  tab = open_with(Example.mesa.source)
  tab.click("Schedule")
  expect tab.has_text(css(".schedule"), "too many strings to list one by one")
}

const under_minimum =
  "inverter\n  2 strings of 20 panels\ninverter: min 850 V, max 1500 V, max 100 A"

test "an inverter that's under its minimum is within ratings, with a caution" {
  tab = open_with(with_figures(under_minimum))
  expect totals(tab)[3..] == ["0", "0", "43"] and tab.has_text(css(".findings"), "falls to 720 V")
  tab.click("Schedule")
  expect tab.texts(css("tbody tr > :last-child"))
    == ["Within ratings Caution"] + List.filled<Text>(4, "Within ratings")
  tab.paste(css(".schedule input[type=search]"), "caution")
  expect tab.texts(css("tbody tr > :first-child")) == ["INV1"]
}

// A made-up farm's text, and what each piece's row should say of it, by its tag.
fn made_up(seed: Int) -> (Text, Map<Text, Text>) {
  var writer = Writer(u32(seed))
  site = writer.write_layout()
  sheets = write_figures(edit writer, site)
  var verdicts = Map.of(site.listed(), it => (it.tag, "{sheets.verdict(it).title}"))
  for finding in findings_in(Design(writer.text()).folded) {
    if finding.topic.concern != :caution { continue }
    for tag in finding.paths.flat_map(path => spelled_out(tag_text(path))) {
      verdicts.get_or_insert(tag, "").add(" Caution")
    }
  }

  (writer.text(), verdicts)
}

test "a row says Caution just if the findings have one for its piece, whatever its verdict" {
  set_time_limit(180s)
  tab = open_with("")
  tab.click("Schedule")
  var seen = Set<Text>()
  for seed in 0..20 {
    (text, verdicts) = made_up(seed)
    tab.store(:unsent, "description", json.encode<Text>(text))
    tags = tab.texts(css("tbody tr > :first-child"))
    for at, said in tab.texts(css("tbody tr > :last-child")) {
      expect verdicts.get(spelled_out(tags[at])[0]) == said
      seen.add(said)
    }
  }

  expect seen.size == 3 * 2
}
