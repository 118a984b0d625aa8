import test_tabs { css }
import ../helpers { drawn_tags, open_with }

with test_tabs

test "a string that goes straight to an inverter isn't wired to the box beside it" {
  tab = open_with("inverter\n  box of string\n  string")
  bus = tab.bounding_box(css(".bus"))
  inverter = tab.bounding_box(css(`[aria-label="INV1, Unchecked"] .symbol`))
  box = tab.bounding_box(css(`[aria-label="INV1.JB1, Unchecked"] .symbol`))
  expect inverter.x < bus.x < box.x
}

test "tags that are too long to draw still read differently" {
  tab = open_with(
    "40 boxes of string\nexcept JB2,4,6,8,10,12,14,16,18,20,22,24,26,28,30: 2 strings"
  )
  expect drawn_tags(tab) == ["JB1 etc.", "JB1.S1 etc.", "JB2 etc.", "JB2.S1 etc."]
}

test "an overload is among the readings, even if it's neither volts nor amps" {
  tab = open_with("box: max 2 inputs\nbox of 3 strings")
  expect tab.texts(css(".reading.is-overloaded")) == ["3 inputs"]
}
