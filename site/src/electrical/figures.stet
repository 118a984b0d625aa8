// The figures that an engineer can give for the site and for each model of equipment.
import ../farm/kinds { Kind }
import ./units { Millionths, Unit }

// A figure is known by its word and its unit together, as in "max 1500 V". `least` and `most`
// refuse a slipped sign, or a coefficient that's typed as a fraction, which would make a cold
// morning look safe.
pub table Figure | word: Str  | unit: Unit          | least: Millionths | most: Millionths {
  cold           | "cold"     | :degrees            | -90               | 25
  hot            | "hot"      | :degrees            | 25                | 110
  margin         | "margin"   | :percent            | 0                 | 100
  power          | "power"    | :kilowatts          | 0                 | 100
  voc            | "voc"      | :volts              | 0                 | 2000
  vmp            | "vmp"      | :volts              | 0                 | 2000
  isc            | "isc"      | :amps               | 0                 | 1000
  imp            | "imp"      | :amps               | 0                 | 1000
  voc_temp       | "voc-temp" | :percent_per_degree | -1                | -0.05
  vmp_temp       | "vmp-temp" | :percent_per_degree | -1                | -0.05
  ac             | "ac"       | :kilovolt_amps      | 0                 | 100_000
  max_voltage    | "max"      | :volts              | 0                 | 1_000_000
  max_current    | "max"      | :amps               | 0                 | 1_000_000
  max_power      | "max"      | :kilowatts          | 0                 | 10_000_000
  max_ac         | "max"      | :kilovolt_amps      | 0                 | 10_000_000
  max_inputs     | "max"      | :inputs             | 0                 | 10_000
  max_mppts      | "max"      | :mppts              | 0                 | 10_000
  min_voltage    | "min"      | :volts              | 0                 | 1_000_000
  top_voltage    | "top"      | :volts              | 0                 | 1_000_000
  clip_current   | "clip"     | :amps               | 0                 | 1_000_000
}

pub fn Figure.allows(self, value: Int) -> Bool { @least.units <= value <= @most.units }

// A panel gives its most voltage with no load, and its most current into a short circuit. So the
// first figure of each pair is never over the second.
pub const ordered_pairs: List<(Figure, Figure)> = [(:vmp, :voc), (:imp, :isc)]

pub table has_figure(kind: Kind, figure: Figure) -> Bool {
  :site                      | :cold or :hot or :margin               => true
  :panel                     | :power or :voc or :vmp or :isc or :imp => true
  :panel                     | :voc_temp or :vmp_temp                 => true
  :panel or :string          | :max_voltage or :max_current           => true
  :box or :mppt or :inverter | :max_voltage or :max_current or :max_inputs => true
  :mppt or :inverter         | :max_power                             => true
  :inverter                  | :ac or :max_mppts                      => true
  :mppt or :inverter         | :min_voltage or :top_voltage or :clip_current => true
  :transformer               | :max_ac or :max_inputs                 => true
  _                          | _                                      => false
}

pub data Model { kind: Kind, name: Text }

pub const the_site = Model { kind: :site, name: "" }

// All the figures that were given. Nothing is assumed for one that wasn't.
pub data Catalog { figures: Map<(Model, Figure), Int> = Map() }

pub fn Catalog.get(self, model: Model, figure: Figure) -> Int? { @figures.get((model, figure)) }
