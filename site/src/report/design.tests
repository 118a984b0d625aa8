import ../examples { Example }
import ../testing/answers { complaint, findings, marked, mistake_in, totals }
import ../testing/farms { box_farm, with_box_figures }
import ./schedule { schedule_of }
import ./working { load_text }

test "each example has the panels that its lines multiply out to" {
  counts = Example.all.map(example => Design(example.source).site.count(:panel))
  expect counts == [
    2 * 4 * 4 * 16 * 26,
    18 + 18 + 15,
    4 * 11 * 2 * 26 - 2,
    (48 * 18 * 18 + 4 * 4) * 27,
    2 * 4 * 12 * 20,
  ]
}

// One panel gives 49.6 V × (1 + 0.0027 × 37) = 54.55504 V when it's cold, so 28 give 1,527.54 V.
test "a long row overloads its panels, its box and its inverter" {
  over = "Cold-morning voltage is 1,527.5 V, which is 27.54 V over the rating of 1,500 V."
  expect findings(Example.larkfield.source) == [
    "Overloaded, 28 panels at T1.INV2.JB1.S16.P1–28: {over}",
    "Overloaded, 1 box at T1.INV2.JB1: {over}",
    "Overloaded, 1 inverter at T1.INV2: {over}",
    "Caution, 1 box at T1.INV2.JB1: Strings of 1,289.6 V and 1,388.8 V at 25 °C are in parallel.",
    "Caution, 1 box at T1.INV2.JB4: Strings of 1,190.4 V and 1,289.6 V at 25 °C are in parallel.",
    "Unchecked, 2 transformers at T1 T2: No rating is stated in kVA.",
  ]
}

test "the text is marked where the overloaded pieces and their ratings are" {
  expect marked(Example.larkfield.source) == [
    "4 x inverter Central800",
    "4 x box JB16",
    "except T1.INV2.JB1.S16: 28 panels",
    "max 1500 V",
    "max 1500 V",
    "max 1500 V",
  ]
  expect marked(Example.mesa.source)
    == ["except T1.T47-48.INV1.JB17-18: 22 strings", "max 400 A", "max 20 inputs"]
  expect marked(Example.barn.source) == []
}

test "every line that's folded into an overloaded group is marked, and no other" {
  text = "box: max 2 inputs\n2 boxes of 3 strings\nbox of 2 strings\nbox of 3 strings"
  expect marked(text) == ["max 2 inputs", "2 boxes of 3 strings", "box of 3 strings"]
}

test "without a cold morning, a voltage can fail but can't pass" {
  panel = "panel: voc 50 V, voc-temp -0.3 %/C, max 1000 V"
  expect findings("{panel}\nstring of 20 panels")[0]
    == "Unchecked, 20 panels at S1.P1–20: Cold-morning voltage needs “cold” for the site."
  expect Design("{panel}\nstring of 20 panels").pieces_that_are(:within) == 0
  expect Design("{panel}\nstring of 21 panels").pieces_that_are(:overloaded) == 21
}

test "sums are exact, and the least excess is reported" {
  layout = "panel: isc 0.1 A\nbox of 3 strings of panel"
  expect marked("{layout}\nbox: max 0.3 A") == []
  expect findings("{layout}\nbox: max 0.299999 A")[0].contains("0.000001 A over")
}

test "an inverter is loaded by its panels' power, and a transformer by its inverters'" {
  text = """
    panel: power 500 W
    inverter: ac 8 kVA, max 9 kW
    transformer: max 20 kVA
    transformer of 3 inverters of 2 strings of 10 panels
    """
  expect findings(text)[..2] == [
    "Overloaded, 3 inverters at T1.INV1–3: DC power is 10 kW, which is 1 kW over the rating of 9 kW.",
    "Overloaded, 1 transformer at T1: AC power is 24 kVA, which is 4 kVA over the rating of 20 kVA.",
  ]
}

test "a finding counts its pieces in every copy of their parent" {
  expect findings("2 boxes of 3 strings of 5 panels")[0]
    == "Unchecked, 30 panels at JB1–2.S1–3.P1–5: No rating is stated in V."
}

test "a junction box has no model, and is held to a box's rating" {
  text = "junction box of 3 strings of 3 panels\npanel: isc 10 A\nbox: max 20 A"
  design = Design(text)
  expect totals(text) == "9 panels, 1 overloaded, 12 unchecked"
  expect design.folded[0].card.full_tags() == "JB1" and design.folded[0].card.piece.model == ""
  expect findings(text)[0]
    == "Overloaded, 1 box at JB1: Design current is 30 A, which is 10 A over the rating of 20 A."
  expect marked(text) == ["junction box of 3 strings of 3 panels", "max 20 A"]
}

test "a junction box can have a model, a new count and figures" {
  text = """
    inverter
      2 x junction box JB16 of 3 strings of 3 panels
    except INV1: 3 Junction Boxes
    panel: isc 10 A
    junction box JB16: max 20 A
    """
  design = Design(text)
  expect totals(text) == "27 panels, 3 overloaded, 37 unchecked"
  expect design.folded[1].card.full_tags() == "INV1.JB1–3"
    and design.folded[1].card.piece.model == "JB16"
  expect marked(text) == ["2 x junction box JB16 of 3 strings of 3 panels", "max 20 A"]
}

// The proofs say nothing about a sum that overflows, so this tries the largest of each.
test "the largest farms add up exactly, at the largest figures" {
  figures = """
    site: cold -90 C, margin 100 %
    panel: voc 2000 V, voc-temp -1 %/C, isc 1000 A, power 100 kW
    inverter: ac 100 MVA, max 1 kW
    """
  (layout, loads) = each<(Str, List<Int>)>(
    ("inverter of 1999 strings of 9999 panels", [9999 * 4300, 1999 * 2000, 1999 * 9999 * 100]),
    ("inverter of 1000 boxes of 9999 strings of panel", [4300, 9_999_000 * 2000, 9_999_000 * 100]),
    ("transformer of 1999 transformers of 9999 inverters", [1999 * 9999 * 100_000]),
  )
  top = Design("{figures}\n{layout}").folded[0]
  expect top.checks.map(check => check.load.at_least) == loads.map(load => load * 1_000_000)
}

test "a count that's out of place isn't taken for a model's name" {
  expect complaint(with_box_figures("box\n  {each("string x16", "4 x16 strings")} of 26 panels"))
    == "2: The count goes first, as in “16 x string”."
  expect totals(with_box_figures("string of 10 X22 panels\npanel X22: isc 10 A"))
    == "10 panels, 11 unchecked"
}

test "a name in the wrong capitals doesn't miss its model's ratings" {
  rest = "  16 strings of 26 panels\nbox JB16: max 1500 V, max 100 A"
  advice = "jb16 has no figures, but JB16 does. Use the same capitals."
  expect complaint(with_box_figures("box jb16\n{rest}")) == "1: {advice}"
  expect totals(with_box_figures("box JB16\n{rest}")) == "416 panels, 1 overloaded, 432 within"
  expect complaint(with_box_figures("box JB16\n{rest}\nexcept JB1: use jb16")) == "4: {advice}"
  expect totals(with_box_figures("box jb16\n{rest}\nbox jb16: max 1500 V, max 200 A"))
    == "416 panels, 433 within"
}

test "a margin doesn't vanish into the site's name" {
  site = each(
    "site Fen, margin 25 %: cold -15 C",
    "site Fen, Margin 25: cold -15 C",
    "site Fen 25 % margin\n  cold -15 C",
  )
  expect complaint(box_farm(site)).starts_with("1: Figures go after the colon")
}

test "a margin after the colon counts, whatever the site is called" {
  name = each("Fen", "Margin Lane 2", "Hot 100", "Fen 50 MW")
  expect findings(box_farm("site {name}: cold -15 C, margin 25 %")) == [
    "Overloaded, 1 box at JB1: Design current is 120 A, which is 20 A over the rating of 100 A.",
  ]
}

const long_string = """
  site: cold -15 C, margin 25 %
  string of 28 panels
  panel: voc 50 V, voc-temp -0.25 %/C, isc 12 A, max 1500 V
  string: max 1500 V, max 25 A
  """

fn peak_voltage(text: Str) -> Int { Design(text).folded[0].checks[0].load.at_least }

test "a coefficient that no panel has doesn't let a string pass" {
  expect totals(long_string) == "28 panels, 29 overloaded"
  expect peak_voltage(long_string) == 1_540_000_000
  expect complaint(long_string.replace("-0.25", each("-0.0025", "-0.049", "0")))
    == "3: “voc-temp” goes from −1 %/°C to −0.05 %/°C."
  expect complaint(long_string.replace("isc", "vmp-temp -0.003 %/C, isc"))
    == "3: “vmp-temp” goes from −1 %/°C to −0.05 %/°C."

  mildest = long_string.replace("-0.25", "-0.05")
  expect totals(mildest) == "28 panels, 29 within"
  expect peak_voltage(mildest) == 1_428_000_000
}

test "a Vmp over its Voc, or an Imp over its Isc, is a mistake at the later of the two" {
  (line, words, message) = each(
    ("panel: vmp 50.1 V", "vmp 50.1 V", "“vmp” of 50.1 V is over its “voc” of 50 V"),
    ("panel: imp 12.5 A", "imp 12.5 A", "“imp” of 12.5 A is over its “isc” of 12 A"),
    ("panel B: vmp 50 V, voc 42 V", "voc 42 V", "“vmp” of 50 V is over its “voc” of 42 V"),
  )
  text = "{long_string}\n{line}"
  expect complaint(text) == "5: This panel's {message}, which no panel's can be."
  expect mistake_in(text) is some(mistake) and line[mistake.place.start..mistake.place.end] == words
}

test "equal figures are fine, and so is one without the other" {
  line = each("panel: vmp 50 V, imp 12 A", "panel B: vmp 60 V")
  expect totals("{long_string}\n{line}") == "28 panels, 29 overloaded"
}

test "an overload reads as more than its rating" {
  transformer = "transformer of 3 inverters\ninverter: ac 1048 kVA\ntransformer: max 3142 kVA"
  said = "AC power is 3.144 MVA, which is 2 kVA over the rating of 3.142 MVA."
  expect findings(transformer)[0] == "Overloaded, 1 transformer at T1: {said}"
  expect schedule_of(Design(transformer), 9).csv().contains(`Overloaded,"` + said + `"`)

  inverter = "inverter of 77 strings of 26 panels\npanel: power 550 W\ninverter: max"
  expect findings("{inverter} 1101 kW")[0]
    == "Overloaded, 1 inverter at INV1: DC power is 1.1011 MW, which is 100 W over the rating of 1.101 MW."
  expect findings("{inverter} 1000 kW")[0]
    == "Overloaded, 1 inverter at INV1: DC power is 1.1 MW, which is 101.1 kW over the rating of 1 MW."
}

test "a string that's under its minimum reads as less" {
  (panels, vmp, minimum, load) = each((20, "40", "720.04", "720"), (26, "36.324", "850", "849.98"))
  text = """
    inverter of string of {panels} panels
    site: hot 65 C
    panel: vmp {vmp} V, vmp-temp -0.25 %/C
    inverter: min {minimum} V
    """
  expect findings(text)[0]
    == "Caution, 1 inverter at INV1: A string falls to {load} V when it's hot, below the minimum of {minimum} V."
}

test "a figure counts the same in any of its units" {
  text = """
    transformer of inverter of 4 strings of 26 panels
    site: cold -15 °C, margin 25 %
    panel: power 0.55 kWp, voc 50 Vdc, voc-temp -0.25 %/K, isc 12 A, max 1.5 kV
    string: max 1.5 kV, max 0.025 kA
    inverter: ac 50000 VA, max 1.5 kV, max 0.05 kA, max 0.06 MWp
    transformer: max 0.05 MVA
    """
  design = Design(text)
  expect totals(text) == "104 panels, 1 overloaded, 109 within"
  expect load_text(design.site, :power, design.catalog()) == "57.2 kW"
  expect load_text(design.site, :cold_voltage, design.catalog()) == "1,430 V"
  expect findings(text) == [
    "Overloaded, 1 inverter at T1.INV1: Design current is 60 A, which is 10 A over the rating of 50 A.",
  ]
}
