import json
import test_tabs { BrowserTab, css, open_blank_tab }

// The text goes in by way of storage, since typing it a key at a time is slow. It's put where
// earlier versions kept it, since a test can't write to `:unsent` before the page is open.
pub fn open_with(text: Str) -> BrowserTab {
  tab = open_blank_tab()
  tab.store(:local, "description", json.encode<Text>(text))
  tab.visit("/")
  tab
}

pub fn totals(tab: BrowserTab) -> List<Text> { tab.texts(css(".totals dd")) }

pub fn drawn_tags(tab: BrowserTab) -> List<Text> { tab.texts(css(".node .tags")) }

// How many millionths of a V, an A, a kW or a kVA each is.
table millionths_in(symbol: Str) -> Int? {
  "W"                                      => 1000
  "V" or "A" or "kW" or "kVA"              => 1_000_000
  "input" or "inputs" or "MPPT" or "MPPTs" => 1_000_000
  "MW" or "MVA"                            => 1_000_000_000
  else                                     => none
}

// Each number that has a unit after it, as a reader would take it.
pub fn amounts_in(text: Str) -> List<Int> {
  plain = text.replace(",", "")
  words = plain.words().list()
  var amounts = List<Int>()
  for at in 1..words.size {
    size = millionths_in(words[at].trim_suffix(".")) else continue
    (whole, fraction) = words[at - 1].cut('.')
    decimals = fraction else ""
    digits = "{whole}{decimals}".to_int() else continue
    amounts.push(digits * (size / Int(10).pow(decimals.size)))
  }

  amounts
}

// Each panel gives 55 V on a cold morning, and each string 12.5 A with its margin.
pub const small_farm = """
  site Plot: cold -15 C, margin 25 %
  panel A: power 400 W, voc 50 V, voc-temp -0.25 %/C, isc 10 A, max 1000 V
  box B: max 600 V, max 40 A
  inverter I: max 600 V, max 100 A
  inverter I
    2 x B
      3 x string of 10 x A
  except INV1.JB2: 4 strings
  """

// Its box carries 96 A with no margin, and 120 A with one of 25 %.
pub fn box_farm(site_line: Str) -> Text {
  """
    {site_line}
    box of 8 strings of 26 panels
    panel: voc 50 V, voc-temp -0.25 %/C, isc 12 A, max 1500 V
    string: max 1500 V, max 25 A
    box: max 1500 V, max 100 A
    """
}

// A panel gives 55 V when it's cold, 36 V when it's hot, and 10 A.
pub fn with_figures(layout: Str) -> Text {
  """
    {layout}
    site: cold -15 C, hot 65 C
    panel: voc 50 V, voc-temp -0.25 %/C, isc 10 A, max 1500 V
      vmp 40 V, vmp-temp -0.25 %/C
    string: max 1500 V, max 25 A
    box: max 1500 V, max 100 A
    """
}

// A panel's Voc is 55 V when it's cold, and its Vmp is 44 V when it's cold and 36 V when it's hot.
// Its design current is 15 A, and its working current is 10 A.
pub fn with_mppt_figures(layout: Str) -> Text {
  """
    {layout}
    site: cold -15 C, hot 65 C, margin 25 %
    panel: power 400 W, max 1500 V
      voc 50 V, voc-temp -0.25 %/C, isc 12 A
      vmp 40 V, vmp-temp -0.25 %/C, imp 10 A
    string: max 1500 V, max 25 A
    box: max 1500 V, max 100 A
    mppt: max 1500 V, max 40 A
    inverter: max 1500 V, max 400 A
    """
}

pub const two_inverters = "2 x inverter\n  12 x mppt of 2 strings of 26 panels"

pub const with_spares = """
  inverter
    8 x mppt of 2 strings of 26 panels
    mppt of box of 2 strings of 26 panels
    3 x MPPT
  """

// A string's design current is 15 A.
pub fn with_short_tags(layout: Str) -> Text {
  """
    {layout}
    site: cold -15 C, margin 25 %, short tags
    panel: voc 50 V, voc-temp -0.25 %/C, isc 12 A, max 1500 V
    string: max 1500 V, max 25 A
    box: max 1500 V, max 100 A
    mppt: max 1500 V, max 40 A
    inverter: ac 100 kVA, max 1500 V, max 400 A
    transformer: max 1 MVA
    """
}

pub const one_transformer = """
  transformer
    2 x inverter
      3 x box of 4 strings of 26 panels
  """
