import test_tabs { css, open_tab }
import ../testing/answers { amounts_in }
import ../testing/browsing { drawn_tags, open_with, set_text, shown_totals }
import ../testing/farms { one_transformer, small_farm, with_mppt_figures, with_short_tags }

with test_tabs

test "a box shows its checks, and the sums behind them" {
  tab = open_tab("/")
  tab.click("T1.INV2.JB1, Overloaded")
  expect tab.is_visible("1 box JB16, with 418 panels")
  expect tab.texts(css(".checks strong"))
    == ["1,527.5 V of 1,500 V", "280 A of 315 A", "16 inputs of 16 inputs"]
  expect tab.texts(css(".checks small"))[1] == "35 A to spare."
  expect tab.texts(css(".working dd")) == [
    "highest of 1,418.4 V and 1,527.5 V = 1,527.5 V",
    "16 × 17.5 A = 280 A",
    "15 × 14.3 kW + 1 × 15.4 kW = 229.9 kW",
    "1,388.8 V, 224 A",
    "1,167.6 V, 211.2 A",
    "932.4 V",
  ]
  tab.click("Close")
  expect tab.count(css(".inspector")) == 0
}

test "a panel shows how cold raises its voltage, and a string how those add up" {
  tab = open_with(small_farm)
  tab.click("INV1.JB2.S1–4.P1–10, Within ratings")
  expect tab.texts(css(".working dd")) == [
    "50 V × (1 + 0.25 %/°C × 40 °C) = 55 V",
    "10 A + 25 % = 12.5 A",
    "400 W",
    "50 V, 10 A",
    "? V, ? A",
    "? V",
  ]
  expect tab.texts(css(".checks strong")) == ["550 V of 1,000 V"]
  tab.press_in("INV1.JB2.S1–4, Unchecked", "enter")
  expect tab.is_visible("4 strings, with 10 panels each and 40 in all")
  expect tab.texts(css(".working dd"))[..2] == ["10 × 55 V = 550 V", "12.5 A"]
}

test "the selection follows its piece into a fold, and goes when the piece does" {
  tab = open_with("3 boxes")
  tab.click("Boxes")
  tab.click("JB3, Unchecked")
  tab.click("Folded")
  expect tab.texts(css(".inspector h2")) == ["JB1–3"]
  tab.type("Description", "2 boxes")
  expect tab.count(css(".inspector")) == 0
}

test "a line's button puts the caret at the end of that line" {
  tab = open_with("# é\n3 boxes\n2 strings")
  tab.click("JB1–3, Unchecked")
  tab.click("Line 2")
  tab.press("space")
  expect tab.value("Description") == "# é\n3 boxes \n2 strings"
}

test "an added exception changes nothing until its count is edited" {
  tab = open_with("3 strings of 26 panels")
  tab.click("Strings")
  tab.click("S2, Unchecked")
  tab.click("Add an exception")
  tab.click("Add an exception")
  expect tab.value("Description") == "3 strings of 26 panels\nexcept S2: 26 panels\n"
  expect shown_totals(tab)[0] == "78"
  tab.press("backspace")
  tab.press("4")
  tab.click("Folded")
  expect drawn_tags(tab) == ["S1,3", "S1,3.P1–26", "S2", "S2.P1–24"]
    and shown_totals(tab)[0] == "76"
}

test "an exception is added at the text's own margin" {
  tab = open_with("    3 strings of 26 panels\n")
  tab.click("S1–3, Unchecked")
  tab.click("Add an exception")
  expect tab.value("Description") == "    3 strings of 26 panels\n    except S1–3: 26 panels\n"
}

test "an exception can be added to any symbol, and changes nothing, however the text is laid out" {
  set_time_limit(120s)
  (before, margin, after) = each(
    ("  # why\n", "", "\nstring:\n  max 20 A"),
    ("# why\n\n", "  ", " # why"),
    ("\u{feff}", "\t\u{a0}", "\n   "),
  )
  tab = open_with("{before}{margin}{small_farm.replace("\n", "\n{margin}")}{after}")
  (figures, tags) = (shown_totals(tab), drawn_tags(tab))
  expect tags.size == 7
  for tag in tags.filter(it => not it.contains(".P")) {
    tab.click(css(`.node[aria-label^="` + tag + `, "]`))
    tab.click("Add an exception")
    expect tab.value("Description").contains("except {tag}: ")
    expect tab.texts(css(".mistake")) == []
      and shown_totals(tab) == figures
      and drawn_tags(tab) == tags
  }
}

test "a group in a folded parent counts the panels in all of its copies" {
  tab = open_with("2 boxes of 3 strings of 5 panels")
  tab.click("JB1–2.S1–3, Unchecked")
  expect tab.is_visible("6 strings, with 5 panels each and 30 in all")
}

test "an MPPT shows its checks, its cautions and the sums behind them" {
  layout = """
    inverter of mppt of 3 strings of 26 panels
    except INV1.MPPT1.S3: 24 panels
    mppt: max 2 inputs, top 1100 V, clip 25 A
    """
  tab = open_with(with_mppt_figures(layout))
  tab.click("INV1.MPPT1, Overloaded")
  expect tab.is_visible("1 MPPT, with 76 panels")
  expect tab.texts(css(".checks strong"))
    == ["1,430 V of 1,500 V", "45 A of 40 A", "3 inputs of 2 inputs"]
  expect tab.texts(css(".checks .is-caution")) == [
    "Strings of 1,200 V and 1,300 V at 25 °C are in parallel.",
    "A string works at 1,144 V when it's cold, above the top of 1,100 V.",
    "The working current is 30 A, and is clipped at 25 A.",
  ]
  expect tab.texts(css(".working dd")) == [
    "highest of 1,430 V and 1,320 V = 1,430 V",
    "3 × 15 A = 45 A",
    "2 × 10.4 kW + 1 × 9.6 kW = 30.4 kW",
    "1,300 V, 36 A",
    "1,040 V, 30 A",
    "864 V",
    "highest of 1,144 V and 1,056 V = 1,144 V",
    "3 × 10 A = 30 A",
  ]
}

test "an exception that's added to an inverter counts its MPPTs, and not its inputs" {
  tab = open_with("inverter of 3 mppts of 2 strings")
  tab.click("INV1, Unchecked")
  tab.click("Add an exception")
  expect tab.value("Description").ends_with("\nexcept INV1: 3 mppts\n")
  expect drawn_tags(tab) == ["INV1", "INV1.MPPT1–3", "INV1.MPPT1–3.S1–2"]
}

test "a piece shows its full tag beside a short one, and its exception has the full one" {
  tab = open_with(with_short_tags("{one_transformer}\nexcept T1.INV2.JB3: 7 strings"))
  tab.click("INV2.JB3, Overloaded")
  expect tab.texts(css(".inspector :is(h2, .full-tag)")) == ["INV2.JB3", "Full tag: T1.INV2.JB3"]
  tab.click("Add an exception")
  expect tab.value("Description").ends_with("1 MVA\nexcept T1.INV2.JB3: 7 strings\n")
  expect shown_totals(tab)[0] == "702" and tab.count(css(".mistake")) == 0
  tab.click("T1, Within ratings")
  expect tab.texts(css(".inspector :is(h2, .full-tag)")) == ["T1"]
}

test "a load that equals its rating doesn't read as more" {
  tab = open_with("transformer of inverter\ninverter: ac 3125 kVA\ntransformer: max 3125 kVA")
  tab.click("T1, Within ratings")
  expect tab.texts(css(".checks strong")) == ["3.125 MVA of 3.125 MVA"]
}

fn typed(millionths: Int) -> Text {
  "{millionths / 1_000_000}.{(millionths % 1_000_000).zero_pad(6)}"
}

// Every load is the same number of its own unit, and so is every rating.
fn evenly_loaded(load: Int, rating: Int) -> Text {
  """
    transformer of inverter of string of 20 panels
    site: cold 25 C
    panel: voc {typed(load / 20)} V, voc-temp -0.25 %/C, isc {typed(load)} A, power {typed(load / 20)} kW
    inverter: ac {typed(load)} kVA, max {typed(rating)} V, max {typed(rating)} A, max {typed(rating)} kW
    transformer: max {typed(rating)} kVA
    """
}

test "each load in a piece's details reads on its true side, whichever way it would be rounded" {
  set_time_limit(120s)
  (tag, checks) = each(("T1", 1), ("T1.INV1", 3))
  tab = open_with(evenly_loaded(0, 0))
  tab.click("{tag}, Within ratings")
  for load in [12_344_440, 12_345_560, 765_444_440, 999_999_980] {
    for rating in [load - 1, load, load + 1] {
      set_text(tab, evenly_loaded(load, rating))
      pairs = tab.texts(css(".checks strong")).map(amounts_in)
      expect pairs.size == checks
      for pair in pairs {
        expect pair[1] == rating and (pair[0] > rating) == (load > rating)
      }
    }
  }
}

test "details offer an exception if their piece holds one kind, and no button beside a mistake" {
  tab = open_with("inverter\n  box of string of 2 panels\n  string of 2 panels\n  box")
  buttons = css(".inspector button:not([aria-label=Close])")
  for (tag, line) in [("INV1", 1), ("INV1.JB3", 4), ("INV1.S2.P1–2", 3)] {
    tab.click("{tag}, Unchecked")
    expect tab.texts(buttons) == ["Line {line}"]
  }

  expect tab.is_visible("2 panels, checked at the whole string's voltage")
  tab.click("INV1.JB1, Unchecked")
  expect tab.texts(buttons) == ["Line 2", "Add an exception"]
  tab.paste("Description", "\nbx")
  expect tab.texts(css(".inspector h2")) == ["INV1.JB1"] and tab.count(buttons) == 0
}
