// Adds voltages along strings, and currents across branches.
import ../farm/folding { Piece }
import ../farm/kinds { Kind }
import ./amounts { Amount, Gap, Rule, Share, combine, voltage_at, with_margin }
import ./figures { Catalog, Figure, Model, the_site }
import ./laws {
  has_figures, is_known, is_live, is_load, least_load, least_output, spare_has_no_load,
}

// Each quantity starts from one figure of a datasheet.
pub table Quantity    | figure: Figure | in_series: Rule | in_parallel: Rule {
  power               | :power         | :sum            | :sum
  ac_power            | :ac            | :sum            | :sum
  cold_voltage        | :voc           | :sum            | :highest
  open_voltage        | :voc           | :sum            | :highest
  lowest_open_voltage | :voc           | :sum            | :lowest
  working_voltage     | :vmp           | :sum            | :highest
  lowest_hot_voltage  | :vmp           | :sum            | :lowest
  highest_cold_vmp    | :vmp           | :sum            | :highest
  // Bypass diodes let a string's strongest panel drive a short circuit, though its weakest sets
  // the working current.
  design_current      | :isc           | :highest        | :sum
  short_current       | :isc           | :highest        | :sum
  working_current     | :imp           | :lowest         | :sum
}

pub fn model_of(piece: Piece) -> Model { Model { kind: piece.kind, name: piece.model } }

pub fn load(piece: Piece, quantity: Quantity, catalog: Catalog) -> Amount {
  claim is_load(result, piece, quantity, catalog)

  if piece.kind == quantity.source() { return own_load(model_of(piece), quantity, catalog) }
  combine(quantity.rule_in(piece.kind), shares(piece, quantity, catalog))
}

pub fn Quantity.rule_in(self, kind: Kind) -> Rule {
  if kind == :string { @in_series } else { @in_parallel }
}

fn Quantity.source(self) -> Kind {
  if self == :ac_power { :inverter } else { :panel }
}

// A spare branch is left out, so that its 0 V isn't taken for the lowest string's.
pub fn shares(piece: Piece, quantity: Quantity, catalog: Catalog) -> List<Share> {
  claim result.sum(share => share.copies * share.amount.at_least)
    == piece.groups.sum(group => group.numbers.size * least_load(group.piece, quantity, catalog))
  claim result.map(share => share.amount.at_least) == piece.groups.flat_map(group => {
    if is_live(group.piece, quantity) { [least_load(group.piece, quantity, catalog)] } else { [] }
  })

  claim (every share in result { share.amount.gap is none })
    == every group in piece.groups { is_known(group.piece, quantity, catalog) }

  prove every group in piece.groups {
    is_live(group.piece, quantity)
      or is_load(Amount { at_least: 0 }, group.piece, quantity, catalog)
  } by {
    spare_has_no_load(group.piece, quantity, catalog)
  }

  piece.groups.filter_map(group => {
    if group.piece.count(quantity.source()) == 0 { return none }
    some(Share { copies: group.numbers.size, amount: load(group.piece, quantity, catalog) })
  })
}

fn own_load(model: Model, quantity: Quantity, catalog: Catalog) -> Amount {
  claim result.at_least == least_output(model, quantity, catalog)
  claim (result.gap is none) == has_figures(model, quantity, catalog)
  claim if result.gap is some(gap) { catalog.get(gap.model, gap.figure) is none }

  stated = catalog.get(model, quantity.figure) else return lacking(model, quantity.figure, 0)
  match quantity {
    :cold_voltage => corrected(stated, model, :voc_temp, :cold, catalog)
    :lowest_hot_voltage => corrected(stated, model, :vmp_temp, :hot, catalog)
    :highest_cold_vmp => corrected(stated, model, :vmp_temp, :cold, catalog)
    :design_current => Amount {
      at_least: with_margin(stated, catalog.get(the_site, :margin) else 0),
    }
    else => Amount { at_least: stated }
  }
}

// A panel's voltage at one of the site's temperatures.
fn corrected(
  voltage: Int,
  model: Model,
  coefficient: Figure,
  day: Figure,
  catalog: Catalog,
) -> Amount {
  // Cold only raises a voltage, but heat could lower it by any amount.
  at_least = if day == :cold { voltage } else { 0 }
  drift = catalog.get(model, coefficient) else return lacking(model, coefficient, at_least)
  temperature = catalog.get(the_site, day) else return lacking(the_site, day, at_least)
  Amount { at_least: voltage_at(voltage, drift, temperature) }
}

fn lacking(model: Model, figure: Figure, at_least: Int) -> Amount {
  Amount { at_least, gap: Gap { model, figure } }
}
