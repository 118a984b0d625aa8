import ../examples { Example }
import ../testing/answers { findings, marked }

test "each example has the panels that its lines multiply out to" {
  counts = Example.all.map(example => Design(example.source).site.count(:panel))
  expect counts == [
    2 * 4 * 4 * 16 * 26,
    18 + 18 + 15,
    4 * 11 * 2 * 26 - 2,
    (48 * 18 * 18 + 4 * 4) * 27,
    2 * 4 * 12 * 20,
  ]
}

// One panel gives 49.6 V × (1 + 0.0027 × 37) = 54.55504 V when it's cold, so 28 give 1,527.54 V.
test "a long row overloads its panels, its box and its inverter" {
  over = "Cold-morning voltage is 1,527.5 V, which is 27.54 V over the rating of 1,500 V."
  expect findings(Example.larkfield.source) == [
    "Overloaded, 28 panels at T1.INV2.JB1.S16.P1–28: {over}",
    "Overloaded, 1 box at T1.INV2.JB1: {over}",
    "Overloaded, 1 inverter at T1.INV2: {over}",
    "Caution, 1 box at T1.INV2.JB1: Strings of 1,289.6 V and 1,388.8 V at 25 °C are in parallel.",
    "Caution, 1 box at T1.INV2.JB4: Strings of 1,190.4 V and 1,289.6 V at 25 °C are in parallel.",
    "Unchecked, 2 transformers at T1 T2: No rating is stated in kVA.",
  ]
}

test "the text is marked where the overloaded pieces and their ratings are" {
  expect marked(Example.larkfield.source) == [
    "4 x inverter Central800",
    "4 x box JB16",
    "except T1.INV2.JB1.S16: 28 panels",
    "max 1500 V",
    "max 1500 V",
    "max 1500 V",
  ]
  expect marked(Example.mesa.source)
    == ["except T1.T47-48.INV1.JB17-18: 22 strings", "max 400 A", "max 20 inputs"]
  expect marked(Example.barn.source) == []
}

test "every line that's folded into an overloaded group is marked, and no other" {
  text = "box: max 2 inputs\n2 boxes of 3 strings\nbox of 2 strings\nbox of 3 strings"
  expect marked(text) == ["max 2 inputs", "2 boxes of 3 strings", "box of 3 strings"]
}

test "without a cold morning, a voltage can fail but can't pass" {
  panel = "panel: voc 50 V, voc-temp -0.3 %/C, max 1000 V"
  expect findings("{panel}\nstring of 20 panels")[0]
    == "Unchecked, 20 panels at S1.P1–20: Cold-morning voltage needs “cold” for the site."
  expect Design("{panel}\nstring of 20 panels").pieces_that_are(:within) == 0
  expect Design("{panel}\nstring of 21 panels").pieces_that_are(:overloaded) == 21
}

test "sums are exact, and the least excess is reported" {
  layout = "panel: isc 0.1 A\nbox of 3 strings of panel"
  expect marked("{layout}\nbox: max 0.3 A") == []
  expect findings("{layout}\nbox: max 0.299999 A")[0].contains("0.000001 A over")
}

test "an inverter is loaded by its panels' power, and a transformer by its inverters'" {
  text = """
    panel: power 500 W
    inverter: ac 8 kVA, max 9 kW
    transformer: max 20 kVA
    transformer of 3 inverters of 2 strings of 10 panels
    """
  expect findings(text)[..2] == [
    "Overloaded, 3 inverters at T1.INV1–3: DC power is 10 kW, which is 1 kW over the rating of 9 kW.",
    "Overloaded, 1 transformer at T1: AC power is 24 kVA, which is 4 kVA over the rating of 20 kVA.",
  ]
}

test "a finding counts its pieces in every copy of their parent" {
  expect findings("2 boxes of 3 strings of 5 panels")[0]
    == "Unchecked, 30 panels at JB1–2.S1–3.P1–5: No rating is stated in V."
}

// The proofs say nothing about a sum that overflows, so this tries the largest of each.
test "the largest farms add up exactly, at the largest figures" {
  figures = """
    site: cold -90 C, margin 100 %
    panel: voc 2000 V, voc-temp -1 %/C, isc 1000 A, power 100 kW
    inverter: ac 100 MVA, max 1 kW
    """
  (layout, loads) = each<(Str, List<Int>)>(
    ("inverter of 1999 strings of 9999 panels", [9999 * 4300, 1999 * 2000, 1999 * 9999 * 100]),
    ("inverter of 1000 boxes of 9999 strings of panel", [4300, 9_999_000 * 2000, 9_999_000 * 100]),
    ("transformer of 1999 transformers of 9999 inverters", [1999 * 9999 * 100_000]),
  )
  top = Design("{figures}\n{layout}").folded[0]
  expect top.checks.map(check => check.load.at_least) == loads.map(load => load * 1_000_000)
}
