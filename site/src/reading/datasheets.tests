import ../electrical/units { one }
import ../testing/answers { complaint }
import ./phrases { Mistake }

fn figure_in(text: Str, kind: Kind) -> (Figure, Int) { read_figure(Phrase { text, line: 1 }, kind) }

test "a figure is known by its word and its unit" {
  expect figure_in("Voc 49.6 V", :panel) == (:voc, 49_600_000)
  expect figure_in("power 550Wp", :panel) == (:power, 550_000)
  expect figure_in("voc-temp −0.275 % / °C", :panel) == (:voc_temp, -275_000)
  expect figure_in("max 1.5 kV", :inverter) == (:max_voltage, 1500 * one)
  expect figure_in("max 1.2MW", :inverter) == (:max_power, 1200 * one)
  expect figure_in("max 16 inputs", :box) == (:max_inputs, 16 * one)
  expect figure_in("max 12 MPPTs", :inverter) == (:max_mppts, 12 * one)
  expect figure_in("max 1 mppt", :inverter) == (:max_mppts, one)
}

test "a figure that can't be right is refused, with the reason" {
  expect complaint("panel: voc-temp 0.27 %/C") == "1: “voc-temp” goes from −1 %/°C to −0.05 %/°C."
  expect complaint("site: cold 10 F") == "1: Give this figure's unit as °C."
  expect complaint("box: max 1500") == "1: Give this figure's unit as V, A or inputs."
  expect complaint("mppt: max 2 mppts") == "1: Give this figure's unit as V, A, kW or inputs."
  expect complaint("inverter: voc 50 V")
    == "1: Inverter figures begin with ac, max, min, top or clip."
  expect complaint("box: clip 20 A") == "1: Junction box figures begin with max."
  expect complaint("mppt: clip 20 V") == "1: Give this figure's unit as A."
  expect complaint("panel: isc lots") == "1: Put a number after “isc”, with up to six decimals."
  expect complaint("inverter: max 9000000000000 MW") == "1: “max” goes from 0 W to 10,000 MW."
  expect figures_in(Phrase { text: "max 1,500 V", line: 1 }) fails Mistake { .. }
}

test "no text makes it panic" (text: Text) {
  _ = figure_in("max {text}", :inverter) catch _ { return }
}
