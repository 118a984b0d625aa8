// Follows the example in README.md, and holds its words to what the page shows.
import test_tabs { BrowserTab, css }
import ./testing/browsing { marked_words, open_with, set_text, shown_totals }

with test_tabs

const readme: Str = embed "../../README.md"

fn example() -> Text { readme.split_text("```\n")[1] }

// README.md may break its lines anywhere among these words.
fn readme_says(words: Str) -> Bool { readme.words().list().join(" ").contains(words) }

fn both_say(tab: BrowserTab, sentence: Str) -> Bool {
  tab.is_visible(sentence) and readme_says(sentence)
}

test "the example has the totals and the overload that README.md says" {
  tab = open_with(example())
  [panels, power, peak, overloaded, unchecked, within] =
    shown_totals(tab) else panic("there are six totals")
  expect readme_says("has {panels} panels and {power}, and peaks at {peak} on a cold morning")
  expect readme_says("{overloaded} are overloaded, {unchecked} are unchecked and {within} are")

  expect tab.texts(css(".fold")).has("×16")
  expect tab.texts(css(".node.is-overloaded .tags")) == ["INV2", "INV2.JB4", "INV2.JB4.S16.P1–28"]
  expect marked_words(tab)
    .starts_with("2xinverterCentral" + "4xbox" + "exceptINV2.JB4.S16:28panels")
  tab.click("INV2.JB4, Overloaded")
  expect readme_says(`It says "` + tab.texts(css(".checks small"))[0] + `"`)
  expect tab.has_text(css(".checks .is-caution"), "are in parallel")
  expect tab.texts(css(".working dd")).has("? V, ? A")
}

test "once it's mended, the example passes and prints as README.md says" {
  expect readme_says("Change `28 panels` to `25 panels`.")
  tab = open_with(example().replace("28 panels", "25 panels"))
  expect readme_says("The peak falls to {shown_totals(tab)[2]},")
  expect both_say(tab, "Every piece is within its stated ratings.")

  tab.set_printing(true)
  expect tab.is_visible(css(".totals")) and tab.is_visible(css("#sheet"))
  tab.set_printing(false)
  tab.click("Schedule")
  tab.set_printing(true)
  expect readme_says("a table of {tab.texts(css("tbody tr > :first-child")).size} rows")
}

test "without a figure or a rating, the example has the gaps that README.md says" {
  (power, ratings) = ("power 550 W", "string: max 1800 V, max 25 A")
  tab = open_with(example().replace(power, ""))
  expect readme_says("Without `{power}` the farm's power reads \"{shown_totals(tab)[1]}\"")
  set_text(tab, example().replace(ratings, ""))
  expect readme_says(
    "without the line `{ratings}` its {shown_totals(tab)[4]} strings are unchecked"
  )
}
