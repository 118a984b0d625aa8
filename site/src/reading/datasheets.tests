import ../electrical/units { one }
import ./phrases { Mistake }

fn figure_in(text: Str, kind: Kind) -> (Figure, Int) { read_figure(Phrase { text, line: 1 }, kind) }

fn complaint(text: Str, kind: Kind) -> Text {
  _ = figure_in(text, kind) catch mistake { return mistake.message }
  ""
}

test "a figure is known by its word and its unit" {
  expect figure_in("Voc 49.6 V", :panel) == (:voc, 49_600_000)
  expect figure_in("power 550Wp", :panel) == (:power, 550_000)
  expect figure_in("voc-temp −0.275 % / °C", :panel) == (:voc_temp, -275_000)
  expect figure_in("max 1.5 kV", :inverter) == (:max_voltage, 1500 * one)
  expect figure_in("max 1.2MW", :inverter) == (:max_power, 1200 * one)
  expect figure_in("max 16 inputs", :box) == (:max_inputs, 16 * one)
  expect figure_in("max 12 MPPTs", :inverter) == (:max_mppts, 12 * one)
  expect figure_in("max 1 mppt", :inverter) == (:max_mppts, one)
}

test "a figure that can't be right is refused, with the reason" {
  expect complaint("voc-temp 0.27 %/C", :panel) == "“voc-temp” goes from −1 %/°C to −0.05 %/°C."
  expect complaint("cold 10 F", :site) == "Give this figure's unit as °C."
  expect complaint("max 1500", :box) == "Give this figure's unit as V, A or inputs."
  expect complaint("max 2 mppts", :mppt) == "Give this figure's unit as V, A, kW or inputs."
  expect complaint("voc 50 V", :inverter)
    == "Inverter figures begin with ac, max, min, top or clip."
  expect complaint("clip 20 A", :box) == "Junction box figures begin with max."
  expect complaint("clip 20 V", :mppt) == "Give this figure's unit as A."
  expect complaint("isc lots", :panel) == "Put a number after “isc”, with up to six decimals."
  expect complaint("max 9000000000000 MW", :inverter) == "“max” goes from 0 W to 10,000 MW."
  expect figures_in(Phrase { text: "max 1,500 V", line: 1 }) fails Mistake { .. }
}

test "no text makes it panic" (text: Text) { _ = complaint("max {text}", :inverter) }
