import test_tabs { BrowserTab, css, open_tab, role }
import ../examples { Example }
import ../farm/tags { tag_text }
import ../report/design { Design }
import ../report/findings { findings_in }
import ../testing/browsing { open_with, set_text, shown_totals }
import ../testing/farms {
  box_farm, one_transformer, small_farm, two_inverters, with_box_figures, with_mppt_figures,
  with_short_tags,
}
import ../testing/made_up { MadeUp, made_up_farm }
import ../testing/plain_farm { spelled_out }

with test_tabs

fn cells_in(tab: BrowserTab) -> List<Text> { tab.texts(css("tbody tr > *")) }

// Reads the rows as a person would, a page at a time, and stays on the last.
fn cells_on_all_pages(tab: BrowserTab) -> List<Text> {
  var cells = cells_in(tab)
  while tab.is_visible("Next page") and not tab.is_disabled("Next page") {
    tab.click("Next page")
    cells.append(cells_in(tab))
  }

  cells
}

fn tick(tab: BrowserTab, menu: Str, choice: Str) {
  tab.click(menu)
  tab.click(role(:checkbox, choice))
  tab.press("escape")
}

test "the schedule lists each piece with its loads" {
  tab = open_with(small_farm)
  tab.click("Schedule")
  expect tab.count(css("tbody tr")) == 1 + 2 + 7 + 7
  expect tab.texts(css("tbody tr:nth-child(9) > *"))
    == ["INV1.JB2", "Junction box", "B", "40", "550.0", "50.0", "Overloaded"]
}

test "one string can be found among hundreds, and given an exception" {
  tab = open_tab("/")
  tab.click("Schedule")
  tab.paste(css(".schedule input[type=search]"), "T2.INV3.JB2.S7")
  tab.click("T2.INV3.JB2.S7")
  tab.click("Add an exception")
  expect tab.value("Description").ends_with("\nexcept T2.INV3.JB2.S7: 26 panels\n")
}

test "a very large farm's schedule says that its strings are folded" {
  tab = open_with(Example.mesa.source)
  tab.click("Schedule")
  expect tab.has_text(css(".schedule"), "too many strings to list one by one")
}

const under_minimum =
  "inverter\n  2 strings of 20 panels\ninverter: min 850 V, max 1500 V, max 100 A"

test "an inverter that's under its minimum is within ratings, with a caution" {
  tab = open_with(with_box_figures(under_minimum))
  expect shown_totals(tab)[3..] == ["0", "0", "43"]
    and tab.has_text(css(".findings"), "falls to 720 V")
  tab.click("Schedule")
  expect tab.texts(css("tbody tr > :last-child"))
    == ["Within ratings Caution"] + List.filled<Text>(4, "Within ratings")
  tab.set_printing(true)
  expect tab.texts(css("tbody tr > :last-child"))
    == ["Within ratings Caution"] + List.filled<Text>(4, "Within ratings")
  tab.set_printing(false)
  tab.paste(css(".schedule input[type=search]"), "caution")
  expect tab.texts(css("tbody tr > :first-child")) == ["INV1"]
}

test "a Caution can be seen on a laptop without scrolling sideways" {
  tab = open_tab("/")
  tab.resize(1280, 800)
  tab.click("Schedule")
  tab.paste(css(".schedule input[type=search]"), "T1.INV2.JB4")
  (caution, frame) = (tab.bounding_box(css("tbody .is-caution")), tab.bounding_box(css(".pages")))
  expect caution.x + caution.width <= frame.x + frame.width
}

// What each piece's row should say of it, by its tag.
fn verdicts_by_tag(farm: MadeUp) -> Map<Text, Text> {
  var verdicts = Map.of(farm.site.listed(), it => (it.tag, "{farm.sheets.verdict(it).title}"))
  for finding in findings_in(Design(farm.text).folded) {
    if finding.topic.concern != :caution { continue }
    for tag in finding.paths.flat_map(path => spelled_out(tag_text(path))) {
      verdicts.get_or_insert(tag, "").add(" Caution")
    }
  }

  verdicts
}

test "a row says Caution just if the findings have one for its piece, whatever its verdict" {
  set_time_limit(180s)
  tab = open_with("")
  tab.click("Schedule")
  var seen = Set<Text>()
  for seed in 0..20 {
    farm = made_up_farm(seed)
    verdicts = verdicts_by_tag(farm)
    set_text(tab, farm.text)
    tags = tab.texts(css("tbody tr > :first-child"))
    for at, said in tab.texts(css("tbody tr > :last-child")) {
      expect verdicts.get(spelled_out(tags[at])[0]) == said
      seen.add(said)
    }
  }

  expect seen.size == 3 * 2
}

test "the MPPTs can be picked out by their kind, on screen and on paper" {
  tab = open_with(with_mppt_figures(two_inverters))
  tab.click("Schedule")
  tick(tab, "Filter by Kind", "MPPT")
  on_screen = cells_on_all_pages(tab)
  expect on_screen[..7] == ["INV1.MPPT1", "MPPT", "", "52", "1430.0", "30.0", "Within ratings"]
  tab.set_printing(true)
  expect cells_in(tab) == on_screen and tab.has_text(css(".schedule"), "This has 24 of 122 rows.")
}

test "the schedule lists, prints and is searched by short tags" {
  tab = open_with(with_short_tags(one_transformer))
  tab.click("Schedule")
  on_screen = cells_on_all_pages(tab)
  tags = on_screen.chunks(7).map(row => copy row[0])
  expect tags.size == 57 and tags[0] == "T1" and tags[56] == "INV2.JB3.S4.P1–26"
  expect tags[1..].all(tag => tag.starts_with("INV"))
  tab.set_printing(true)
  expect cells_in(tab) == on_screen
  tab.set_printing(false)

  tab.type(css(".schedule input[type=search]"), "T1")
  expect tab.texts(css("tbody tr > :first-child")) == ["T1"]
  tab.type(css(".schedule input[type=search]"), "INV2.JB3.S4")
  expect tab.texts(css("tbody tr > :first-child")) == ["INV2.JB3.S4", "INV2.JB3.S4.P1–26"]
  tab.click("INV2.JB3.S4")
  expect tab.texts(css(".inspector :is(h2, .full-tag)"))
    == ["INV2.JB3.S4", "Full tag: T1.INV2.JB3.S4"]
}

// The rest of this file is about the Schedule on paper.

test "a printed schedule has every row, whichever page is on show" {
  set_time_limit(120s)
  tab = open_tab("/")
  tab.click("Schedule")
  tab.click(each("Page 1", "Page 2"))
  tab.set_printing(true)
  tab.resize(720, 1000)  // About a sheet of A4.
  tags = tab.texts(css("tbody tr > :first-child"))
  expect tags.size == 1066 and Set.of(tags).size == 1066
  expect (tags[0], tags[1065]) == ("T1", "T2.INV4.JB4.S16.P1–26")
  expect not tab.has_text(css(".preview"), "of 1,066") and not tab.is_visible(css(".editor"))
  rows = tab.bounding_boxes(css("tbody tr"))
  for frame in tab.bounding_boxes(css(":has(tbody)")) {
    expect frame.x <= rows[0].x and rows[0].x + rows[0].width <= frame.x + frame.width
    expect frame.y <= rows[0].y and rows[1065].y + rows[1065].height <= frame.y + frame.height
  }
}

test "a schedule that's filtered prints just those rows, and says how many they are" {
  tab = open_tab("/")
  tab.click("Schedule")
  tab.click("Filter by Verdict")
  tab.click(css("label", showing: "Overloaded"))
  tab.set_printing(true)
  expect tab.texts(css("tbody tr > :first-child"))
    == ["T1.INV2", "T1.INV2.JB1", "T1.INV2.JB1.S16.P1–28"]
  expect tab.texts(css("tbody tr > :last-child"))
    == ["Overloaded", "Overloaded Caution", "Overloaded"]
  expect tab.has_text(css(".preview"), "This has 3 of 1,066 rows.")
}

// It has 1 + 3 + 36 + 35 rows, with every verdict and a caution beside each.
const mixed_farm = """
  inverter
    3 boxes of 12 strings of 20 panels
  except INV1.JB2.S4: 28 panels
  except INV1.JB3.S12: 0 panels
  inverter: min 850 V
  """

test "a printout has the rows of all the pages, in their order, however they were chosen" {
  set_time_limit(180s)
  (search, kind, sort, rows) = each(
    ("", "", "", 75),
    ("", "", "Verdict", 75),
    ("inv1", "", "Cold V", 75),
    ("", "String", "Panels", 36),
    ("JB2", "Panel", "Tag", 12),
    ("caution", "", "Kind", 3),
  )
  tab = open_with(with_box_figures(mixed_farm))
  tab.click("Schedule")
  tab.type(css(".schedule input[type=search]"), search)
  if kind != "" { tick(tab, "Filter by Kind", kind) }
  if sort != "" { tab.click(css("thead button", text: sort)) }
  on_screen = cells_on_all_pages(tab)
  expect on_screen.size == rows * 7
  (screen, elements) = (tab.screen(), tab.count(css("*")))

  tab.set_printing(true)
  expect cells_in(tab) == on_screen
  expect tab.has_text(css(".schedule"), "This has {rows} of 75 rows.") == (rows < 75)

  tab.set_printing(false)
  expect tab.screen() == screen and tab.count(css("*")) == elements
}

test "each printout is of the schedule as it is then, even if it has no rows" {
  tab = open_with("2 boxes")
  tab.click("Schedule")
  for (text, search, rows, words) in [
    ("30 boxes", "", 30, "JB30"),
    ("40 boxes", "none", 0, "This has 0 of 40 rows."),
    ("", "", 0, "There's no equipment yet."),
    ("30 boxes of 200 strings", "", 60, "too many strings to list one by one"),
  ] {
    tab.type(css(".schedule input[type=search]"), search)
    set_text(tab, text)
    tab.set_printing(true)
    expect cells_in(tab).size == rows * 7 and tab.has_text(css(".schedule"), words)
    tab.set_printing(false)
  }
}

test "a printout follows an edit that another tab makes while it's open" {
  tab = open_with("30 boxes")
  tab.click("Schedule")
  tab.set_printing(true)
  set_text(tab, "2 boxes")
  expect tab.texts(css("tbody tr > :first-child")) == ["JB1", "JB2"]
}

test "a printout has the verdicts even if their column is hidden, but no other that is" {
  tab = open_with("string")
  tab.click("Schedule")
  for column in ["Kind", "Verdict"] { tick(tab, "Columns", column) }
  expect cells_in(tab) == ["S1", "", "0", "0.0", "0.0"]
  tab.set_printing(true)
  expect cells_in(tab) == ["S1", "", "0", "0.0", "0.0", "Unchecked Caution"]
}

test "the verdicts stay on the paper, however long the tags and names are" {
  tab = open_with("{"box of ".repeat(10)}string {"W".repeat(90)}")
  tab.resize(each(390, 720), 1000)
  tab.click("Schedule")
  tab.set_printing(true)
  paper = tab.bounding_box(css("html"))
  pills = tab.bounding_boxes(css("tbody .pill"))
  expect pills.size == 12 and pills.all(pill => pill.x + pill.width <= paper.x + paper.width)
}

// The words that show above the table.
fn preamble(tab: BrowserTab) -> List<Text> {
  top = tab.bounding_box(css("thead")).y
  words = css(".schedule :is(h2, p)")
  if not tab.is_visible(words) { return [] }
  expect tab.bounding_boxes(words).all(it => it.y + it.height <= top)
  tab.texts(words)
}

test "a printout names the site, the cold morning and the margin" {
  tab = open_with(box_farm("site Fen Road: cold -15 C"))
  tab.click("Schedule")
  said =
    "Voltages are open-circuit, on a morning of −15 °C. Currents are short-circuit, with no margin."
  tab.set_printing(true)
  expect preamble(tab) == ["Fen Road", said]
  tab.set_printing(false)
  expect not tab.has_text(css(".schedule"), "Fen Road")

  tab.type("Coldest morning", "-20")
  tab.type(css(".schedule input[type=search]"), "S8")
  tab.set_printing(true)
  expect preamble(tab) == [
    "Fen Road",
    said.replace("−15", "−20"),
    "This has 2 of 17 rows. The search and filters hold back the rest.",
  ]
}

test "a printout says what the drawing does of its farm, whatever else it has to say" {
  set_time_limit(120s)
  tab = open_with("box")
  for (text, name) in [
    ("box", "Solar farm"),
    ("site Fen & Co: margin 12.5 %\nbox", "Fen & Co"),
    ("site Big: cold -7.25 C, margin 0 %\n30 boxes of 200 strings", "Big"),
    // With a mistake, the rows are still those of the farm before.
    ("site Next: cold 5 C, margin 50 %\nbx", "Big"),
    ("site {"W".repeat(200)}: cold 0 C\nbox", "W".repeat(200)),
  ] {
    tab.click("Diagram")
    set_text(tab, text)
    drawn = tab.texts(css(".title-block text"))
    tab.click("Schedule")
    tab.set_printing(true)
    expect preamble(tab).get(0) == name and drawn[0].starts_with("{name}, ")
    expect preamble(tab).get(1) == drawn[1]
    expect not tab.overflows_horizontally(css("html"))
    tab.set_printing(false)
  }
}
