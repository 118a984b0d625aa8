import test_tabs { css, open_tab }
import ../report/design { Design }
import ../report/findings { findings_in }

test "the guide's samples make a farm with nothing wrong" {
  design = Design(Topic.all.map(topic => "{topic.sample}\n").join(""))
  expect design.site.count(:panel) == (5 * 16 + 3 * 18 + 11 * 2) * 26 - 2
  expect findings_in(design.folded) == []
}

test "the guide opens and closes" with test_tabs {
  tab = open_tab("/")
  tab.click("Guide")
  expect tab.is_visible("Close the guide")
  for rule in [
    "Nothing goes under an exception",
    "directly followed by a digit",
    "the count goes first",
    "differs only in capitals",
    "holds directly",
    "from −1 to −0.05 %/°C",
    "“vmp” is over its “voc”, or its “imp” is over its “isc”",
    "Figures go after the colon",
    "a string has no panels",
    "alone in its parent is left out",
    "still use full tags",
    "holds only MPPTs",
    "drawn as a spare",
    "short-circuit current is “max” in A",
    "operating current is “clip”",
    "over “top” when it's cold",
  ] {
    expect tab.has_text(css(".guide"), rule)
  }

  tab.press("escape")
  expect not tab.is_visible("Close the guide")
}
