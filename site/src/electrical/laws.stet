// What each check and each load has to be. This file is only for the claims. It says the rules
// again without the tables or the helpers that the code uses, so that a slip in those can't be in
// both.
import ../farm/folding { Group, Piece, count_in }
import ../farm/kinds { Kind }
import ./amounts { Amount, Rule }
import ./checks { Check, Limit, verdict_of }
import ./figures { Catalog, Figure, Model }
import ./loads { Quantity }

part proofs/laws

// A piece is checked against each rating that it has or needs, and each check has the right load.
pub spec fn are_checks_of(checks: [Check], model: Model, circuit: Piece, catalog: Catalog) -> Bool {
  (every limit: Limit {
    (any check in checks { check.limit == limit })
      == (needs(model.kind, limit) or catalog.figures.has((model, rating_for(limit))))
  })
    and every check in checks {
      check.rating == catalog.figures.get((model, rating_for(check.limit)))
        and is_load_for(check.limit, check.load, circuit, catalog)
    }
}

spec fn needs(kind: Kind, limit: Limit) -> Bool {
  match limit {
    :voltage => kind is :panel | :string | :box | :mppt | :inverter
    :current => kind is :string | :box | :mppt | :inverter
    :ac_power => kind == :transformer
    :dc_power | :inputs | :mppts => false
  }
}

spec fn rating_for(limit: Limit) -> Figure {
  // A figure is read by its unit, so a current is never held against a rating typed in volts.
  claim result.unit == match limit {
    :voltage => :volts
    :current => :amps
    :dc_power => :kilowatts
    :ac_power => :kilovolt_amps
    :inputs => :inputs
    :mppts => :mppts
  }

  match limit {
    :voltage => :max_voltage
    :current => :max_current
    :dc_power => :max_power
    :ac_power => :max_ac
    :inputs => :max_inputs
    :mppts => :max_mppts
  }
}

pub spec fn is_load_for(limit: Limit, load: Amount, circuit: Piece, catalog: Catalog) -> Bool {
  match limit {
    :voltage => is_load(load, circuit, :cold_voltage, catalog)
    :current => is_load(load, circuit, :design_current, catalog)
    :dc_power => is_load(load, circuit, :power, catalog)
    :ac_power => is_load(load, circuit, :ac_power, catalog)
    :inputs => load.at_least == plugged_into(circuit).size * 1_000_000 and load.gap is none
    :mppts => load.at_least == count_in(circuit, [:mppt]) * 1_000_000 and load.gap is none
  }
}

// A piece's inputs, one by one: whatever is plugged straight into it, or into its MPPTs.
pub spec fn plugged_into(piece: Piece) -> [Piece] {
  one_by_one(piece.groups).flat_map(part => inputs_from(part))
}

spec fn inputs_from(part: Piece) -> [Piece] {
  if part.kind == :mppt { one_by_one(part.groups) } else { [part] }
}

spec fn one_by_one(groups: [Group]) -> [Piece] {
  last = groups.last() else return []
  one_by_one(groups[..groups.size - 1]) + last.numbers.map(_ => last.piece)
}

// A load has a gap just if a figure that it depends on is missing.
pub spec fn is_load(amount: Amount, piece: Piece, quantity: Quantity, catalog: Catalog) -> Bool {
  amount.at_least == least_load(piece, quantity, catalog)
    and (amount.gap is none) == is_known(piece, quantity, catalog)
}

spec fn source_of(quantity: Quantity) -> Kind {
  if quantity == :ac_power { :inverter } else { :panel }
}

// Voltages add along a string, currents add across branches, and power adds everywhere.
spec fn law(quantity: Quantity, holder: Kind) -> Rule {
  match quantity {
    :power | :ac_power => :sum
    :cold_voltage | :open_voltage | :working_voltage | :highest_cold_vmp => if holder == :string {
      :sum
    } else {
      :highest
    }
    :lowest_open_voltage | :lowest_hot_voltage => if holder == :string { :sum } else { :lowest }
    :design_current | :short_current => if holder == :string { :highest } else { :sum }
    :working_current => if holder == :string { :lowest } else { :sum }
  }
}

// A spare branch has nothing in it that gives this quantity.
pub spec fn is_live(piece: Piece, quantity: Quantity) -> Bool {
  count_in(piece, [source_of(quantity)]) != 0
}

pub spec fn least_load(piece: Piece, quantity: Quantity, catalog: Catalog) -> Int {
  if piece.kind == source_of(quantity) {
    return least_output(Model { kind: piece.kind, name: piece.model }, quantity, catalog)
  }

  loads = piece.groups.flat_map(group => {
    if is_live(group.piece, quantity) { [least_load(group.piece, quantity, catalog)] } else { [] }
  })

  match law(quantity, piece.kind) {
    :highest => highest(loads)
    :lowest => lowest(loads)
    :sum =>
      piece.groups.sum(group => group.numbers.size * least_load(group.piece, quantity, catalog))
  }
}

spec fn highest(loads: [Int]) -> Int {
  claim every load in loads { load <= result }
  claim if loads.size == 0 {
    result == 0
  } else {
    any load in loads { load == result }
  }

  if loads.size == 0 { return 0 }
  if loads.size == 1 { loads[0] } else { max(loads[0], highest(loads[1..])) }
}

spec fn lowest(loads: [Int]) -> Int {
  claim every load in loads { load >= result }
  claim if loads.size == 0 {
    result == 0
  } else {
    any load in loads { load == result }
  }

  if loads.size == 0 { return 0 }
  if loads.size == 1 { loads[0] } else { min(loads[0], lowest(loads[1..])) }
}

pub spec fn is_known(piece: Piece, quantity: Quantity, catalog: Catalog) -> Bool {
  if piece.kind == source_of(quantity) {
    return has_figures(Model { kind: piece.kind, name: piece.model }, quantity, catalog)
  }

  every group in piece.groups { is_known(group.piece, quantity, catalog) }
}

spec fn of_site(figure: Figure, catalog: Catalog) -> Int? {
  catalog.figures.get((Model { kind: :site, name: "" }, figure))
}

// What one panel or inverter gives. Without a figure, a cold panel gives at least what's stated.
pub spec fn least_output(model: Model, quantity: Quantity, catalog: Catalog) -> Int {
  stated = on_datasheet(model, quantity, catalog) else return 0
  match quantity {
    :cold_voltage =>
      drifted(stated, catalog.figures.get((model, :voc_temp)), of_site(:cold, catalog)) else stated
    :lowest_hot_voltage =>
      drifted(stated, catalog.figures.get((model, :vmp_temp)), of_site(:hot, catalog)) else 0
    :highest_cold_vmp =>
      drifted(stated, catalog.figures.get((model, :vmp_temp)), of_site(:cold, catalog)) else stated
    :design_current =>
      (stated * (100_000_000 + (of_site(:margin, catalog) else 0))).ceil_div(100_000_000)
    else => stated
  }
}

pub spec fn has_figures(model: Model, quantity: Quantity, catalog: Catalog) -> Bool {
  on_datasheet(model, quantity, catalog) is not none and match quantity {
    :cold_voltage => catalog.figures.has((model, :voc_temp)) and of_site(:cold, catalog) is not none
    :lowest_hot_voltage =>
      catalog.figures.has((model, :vmp_temp)) and of_site(:hot, catalog) is not none
    :highest_cold_vmp =>
      catalog.figures.has((model, :vmp_temp)) and of_site(:cold, catalog) is not none
    else => true
  }
}

spec fn on_datasheet(model: Model, quantity: Quantity, catalog: Catalog) -> Int? {
  figure: Figure = match quantity {
    :power => :power
    :ac_power => :ac
    :cold_voltage | :open_voltage | :lowest_open_voltage => :voc
    :working_voltage | :lowest_hot_voltage | :highest_cold_vmp => :vmp
    :design_current | :short_current => :isc
    :working_current => :imp
  }

  catalog.figures.get((model, figure))
}

spec fn drifted(voltage: Int, percent_per_degree: Int?, temperature: Int?) -> Int? {
  claim if voltage >= 0
      and (percent_per_degree else 0) <= 0
      and (temperature else 0) <= 25_000_000 {
    (result else voltage) >= voltage
  }

  change = (try percent_per_degree) * ((try temperature) - 25_000_000)
  (voltage * (100_000_000_000_000 + change)).ceil_div(100_000_000_000_000)
}

pub proof fn spare_has_no_load(piece: Piece, quantity: Quantity, catalog: Catalog) {
  claim is_live(piece, quantity) or is_load(Amount { at_least: 0 }, piece, quantity, catalog)

  prove every group in piece.groups {
    is_live(group.piece, quantity)
      or is_load(Amount { at_least: 0 }, group.piece, quantity, catalog)
  } by {
    spare_has_no_load(group.piece, quantity, catalog)
  }
}

// Whether `later` has all that `earlier` does, and no figure that would be refused.
spec fn fills_in(later: Catalog, earlier: Catalog) -> Bool {
  (every key, value in earlier.figures { later.figures.get(key) == value })
    and every key, value in later.figures { key.1.allows(value) }
}

// Whatever the missing figures turn out to be, a load that's checked is no less than was shown.
// So an overload that's found without them is never a false alarm.
pub proof fn missing_figures_only_add(
  piece: Piece,
  quantity: Quantity,
  earlier: Catalog,
  later: Catalog,
) {
  require quantity is :cold_voltage | :design_current | :power | :ac_power
  require fills_in(later, earlier)
  claim least_load(piece, quantity, earlier) <= least_load(piece, quantity, later)

  output_only_grows(Model { kind: piece.kind, name: piece.model }, quantity, earlier, later)
  prove every group in piece.groups {
    least_load(group.piece, quantity, earlier) <= least_load(group.piece, quantity, later)
  } by {
    missing_figures_only_add(group.piece, quantity, earlier, later)
  }
}

proof fn output_only_grows(model: Model, quantity: Quantity, earlier: Catalog, later: Catalog) {
  require quantity is :cold_voltage | :design_current | :power | :ac_power
  require fills_in(later, earlier)
  claim least_output(model, quantity, earlier) <= least_output(model, quantity, later)

  prove (later.figures.get((model, :voc)) else 0) >= 0
  prove (later.figures.get((model, :voc_temp)) else 0) <= 0
  prove (of_site(:cold, later) else 0) <= 25_000_000
}

// Two inverters that have the same strings and boxes have the same panels, loads and input count,
// however those are shared among MPPTs, and whether or not there are any.
pub proof fn sharing_changes_nothing(a: Piece, b: Piece, quantity: Quantity, catalog: Catalog) {
  require a.kind == :inverter and b.kind == :inverter and a.model == b.model
  require is_permutation(plugged_into(a), plugged_into(b))
  claim count_in(a, [:panel]) == count_in(b, [:panel])
  claim least_load(a, quantity, catalog) == least_load(b, quantity, catalog)
  claim is_known(a, quantity, catalog) == is_known(b, quantity, catalog)
  claim plugged_into(a).size == plugged_into(b).size

  // Each has just what its inputs would give in parallel, and their order doesn't matter.
  panels_on_inputs(a)
  panels_on_inputs(b)
  permutation_sum(plugged_into(a), plugged_into(b), it => count_in(it, [:panel]))
  if quantity != :ac_power {
    loaded_by_inputs(a, quantity, catalog)
    loaded_by_inputs(b, quantity, catalog)
    loaded_in_any_order(a, plugged_into(a), b, plugged_into(b), quantity, catalog)
  }
}

// Whether two catalogs differ only in "min", "top" and "clip".
spec fn differ_in_working_range(a: Catalog, b: Catalog) -> Bool {
  every model: Model {
    every figure: Figure {
      figure is :min_voltage | :top_voltage | :clip_current
        or a.figures.get((model, figure)) == b.figures.get((model, figure))
    }
  }
}

// Adding, changing or removing any of those never changes a piece's verdict.
pub proof fn working_range_keeps_verdicts(
  model: Model,
  circuit: Piece,
  before: Catalog,
  after: Catalog,
  checks_before: [Check],
  checks_after: [Check],
) {
  require differ_in_working_range(before, after)
  require are_checks_of(checks_before, model, circuit, before)
  require are_checks_of(checks_after, model, circuit, after)
  claim verdict_of(checks_before) == verdict_of(checks_after)

  working_range_keeps_loads(circuit, :cold_voltage, before, after)
  working_range_keeps_loads(circuit, :design_current, before, after)
  working_range_keeps_loads(circuit, :power, before, after)
  working_range_keeps_loads(circuit, :ac_power, before, after)
  prove every check in checks_before {
    any other in checks_after { are_alike(check, other) }
  }

  prove every check in checks_after {
    any other in checks_before { are_alike(check, other) }
  }
}
