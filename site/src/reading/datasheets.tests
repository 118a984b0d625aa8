import ../electrical/units { one }
import ../report/design { Design }
import ../report/working { load_text }
import ../testing/answers { complaint, findings, mistake_in, totals }
import ./description { read_description }
import ./phrases { Mistake }

fn figure_in(text: Str, kind: Kind) -> (Figure, Int) { read_figure(Phrase { text, line: 1 }, kind) }

test "a figure is known by its word and its unit" {
  expect figure_in("Voc 49.6 V", :panel) == (:voc, 49_600_000)
  expect figure_in("power 550Wp", :panel) == (:power, 550_000)
  expect figure_in("voc-temp −0.275 % / °C", :panel) == (:voc_temp, -275_000)
  expect figure_in("max 1.5 kV", :inverter) == (:max_voltage, 1500 * one)
  expect figure_in("max 1.2MW", :inverter) == (:max_power, 1200 * one)
  expect figure_in("max 16 inputs", :box) == (:max_inputs, 16 * one)
  expect figure_in("max 12 MPPTs", :inverter) == (:max_mppts, 12 * one)
  expect figure_in("max 1 mppt", :inverter) == (:max_mppts, one)
}

test "a figure that can't be right is refused, with the reason" {
  expect complaint("panel: voc-temp 0.27 %/C") == "1: “voc-temp” goes from −1 %/°C to −0.05 %/°C."
  expect complaint("site: cold 10 F") == "1: Give this figure's unit as °C."
  expect complaint("box: max 1500") == "1: Give this figure's unit as V, A or inputs."
  expect complaint("mppt: max 2 mppts") == "1: Give this figure's unit as V, A, kW or inputs."
  expect complaint("inverter: voc 50 V")
    == "1: Inverter figures begin with ac, max, min, top or clip."
  expect complaint("box: clip 20 A") == "1: Junction box figures begin with max."
  expect complaint("mppt: clip 20 V") == "1: Give this figure's unit as A."
  expect complaint("panel: isc lots") == "1: Put a number after “isc”, with up to six decimals."
  expect complaint("inverter: max 9000000000000 MW") == "1: “max” goes from 0 W to 10,000 MW."
  expect figures_in(Phrase { text: "max 1,500 V", line: 1 }) fails Mistake { .. }
}

test "no text makes it panic" (text: Text) {
  _ = figure_in("max {text}", :inverter) catch _ { return }
}

test "a figure counts the same in any of its units" {
  text = """
    transformer of inverter of 4 strings of 26 panels
    site: cold -15 °C, margin 25 %
    panel: power 0.55 kWp, voc 50 Vdc, voc-temp -0.25 %/K, isc 12 A, max 1.5 kV
    string: max 1.5 kV, max 0.025 kA
    inverter: ac 50000 VA, max 1.5 kV, max 0.05 kA, max 0.06 MWp
    transformer: max 0.05 MVA
    """
  design = Design(text)
  expect totals(text) == "104 panels, 1 overloaded, 109 within"
  expect load_text(design.site, :power, design.catalog()) == "57.2 kW"
  expect load_text(design.site, :cold_voltage, design.catalog()) == "1,430 V"
  expect findings(text) == [
    "Overloaded, 1 inverter at T1.INV1: Design current is 60 A, which is 10 A over the rating of 50 A.",
  ]
}

test "a coefficient is accepted from −1 to −0.05 %/°C, and anything else is told that range" {
  word = each("voc-temp", "vmp-temp")
  for number in ["-1", "-0.999999", "-0.25", "-0.050001", "-0.05"] {
    expect complaint("panel: {word} {number} %/C") == ""
  }

  for number in ["-25", "-1.000001", "-0.049999", "-0.0025", "-0", "0", "0.05", "0.25"] {
    expect complaint("panel: {word} {number} %/C") == "1: “{word}” goes from −1 %/°C to −0.05 %/°C."
  }
}

const long_string = """
  site: cold -15 C, margin 25 %
  string of 28 panels
  panel: voc 50 V, voc-temp -0.25 %/C, isc 12 A, max 1500 V
  string: max 1500 V, max 25 A
  """

fn peak_voltage(text: Str) -> Int { Design(text).folded[0].checks[0].load.at_least }

test "a coefficient that no panel has doesn't let a string pass" {
  expect totals(long_string) == "28 panels, 29 overloaded"
  expect peak_voltage(long_string) == 1_540_000_000
  expect complaint(long_string.replace("-0.25", each("-0.0025", "-0.049", "0")))
    == "3: “voc-temp” goes from −1 %/°C to −0.05 %/°C."
  expect complaint(long_string.replace("isc", "vmp-temp -0.003 %/C, isc"))
    == "3: “vmp-temp” goes from −1 %/°C to −0.05 %/°C."

  mildest = long_string.replace("-0.25", "-0.05")
  expect totals(mildest) == "28 panels, 29 within"
  expect peak_voltage(mildest) == 1_428_000_000
}

test "a Vmp over its Voc, or an Imp over its Isc, is a mistake at the later of the two" {
  (line, words, message) = each(
    ("panel: vmp 50.1 V", "vmp 50.1 V", "“vmp” of 50.1 V is over its “voc” of 50 V"),
    ("panel: imp 12.5 A", "imp 12.5 A", "“imp” of 12.5 A is over its “isc” of 12 A"),
    ("panel B: vmp 50 V, voc 42 V", "voc 42 V", "“vmp” of 50 V is over its “voc” of 42 V"),
  )
  text = "{long_string}\n{line}"
  expect complaint(text) == "5: This panel's {message}, which no panel's can be."
  expect mistake_in(text) is some(mistake) and line[mistake.place.start..mistake.place.end] == words
}

test "equal figures are fine, and so is one without the other" {
  line = each("panel: vmp 50 V, imp 12 A", "panel B: vmp 60 V")
  expect totals("{long_string}\n{line}") == "28 panels, 29 overloaded"
}

table Reading | form: Str {
  voc         | "voc N V"
  vmp         | "vmp N V"
  isc         | "isc N A"
  imp         | "imp N A"
  max         | "max N V"
}

table Level | number: Str {
  under     | "39.999999"
  level     | "40"
  over      | "40.000001"
}

// What a figure can come after, with M for its model.
table Lead | words: Str {
  heading  | "\npanel M: "
  indent   | "\n  "
  comma    | ", "
}

// A figure that's refused is left out, so that the text goes on growing.
test "a figure is refused just if it puts its own model's Vmp over Voc, or Imp over Isc" (
  figures: [(Bool, Lead, Reading, Level); 16],
) {
  var text = "panel: power 1 W", model = "", given = Map<(Text, Reading), Level>()
  for (is_named, lead, reading, level) in figures {
    owner = if lead != :heading { copy model } else if is_named { "B" } else { "" }
    if given.has((owner, reading)) { continue }
    var after = copy given
    after[(owner, reading)] = level
    before = "{text}{lead.words.replace("M", owner)}"
    longer = "{before}{reading.form.replace("N", level.number)}"
    clash = [(Reading.vmp, Reading.voc), (Reading.imp, Reading.isc)].first_where(((low, high)) => {
      after.get((owner, low)) is some(a) and after.get((owner, high)) is some(b) and Int(a) > Int(b)
    })

    _ = read_description(longer) catch mistake {
      expect clash is some((low, high))
        and mistake.message.contains("“{low.name}”")
        and mistake.message.contains("“{high.name}”")
      expect mistake.place.offsets_in(longer) == (before.size, longer.size)
      continue
    }

    expect clash is none
    (text, model, given) = (longer, owner, after)
  }
}
