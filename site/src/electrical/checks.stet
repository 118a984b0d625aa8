// Holds each load against its rating.
import ../farm/folding { Piece }
import ../farm/kinds { Kind }
import ./amounts { Amount }
import ./figures { Catalog, Figure, Model }
import ./laws { are_checks_of, inputs_by_groups, is_load_for, plugged_into }
import ./loads { load, model_of }
import ./units { one }

pub table Verdict | title: Str {
  overloaded      | "Overloaded"
  unchecked       | "Unchecked"
  within          | "Within ratings"
}

pub table Limit | rating: Figure | title: Str {
  voltage       | :max_voltage   | "Cold-morning voltage"
  current       | :max_current   | "Design current"
  dc_power      | :max_power     | "DC power"
  ac_power      | :max_ac        | "AC power"
  inputs        | :max_inputs    | "Input count"
  mppts         | :max_mppts     | "MPPT count"
}

pub data Check { limit: Limit, load: Amount, rating: Int? }

// A piece is unchecked without these ratings. Others are checked if they're stated.
table is_needed(kind: Kind, limit: Limit) -> Bool {
  :panel                                | :voltage             => true
  :string or :box or :mppt or :inverter | :voltage or :current => true
  :transformer                          | :ac_power            => true
  _                                     | _                    => false
}

pub spec fn is_rated(model: Model, catalog: Catalog) -> Bool {
  any limit: Limit { catalog.get(model, limit.rating) is not none }
}

// `circuit` is what loads the piece. For a panel that's its string, whose whole voltage the panel
// has to withstand, and for anything else it's the piece itself.
pub fn checks_of(model: Model, circuit: Piece, catalog: Catalog) -> List<Check> {
  // Every stated rating is held against its own load, and none is made up.
  claim are_checks_of(result, model, circuit, catalog)

  // Equipment with no stated rating is unchecked.
  claim if not is_rated(model, catalog) { verdict_of(result) == :unchecked }

  // A rating for its voltage doesn't vouch for its current, nor the other way round.
  claim if verdict_of(result) == :within and model.kind is :string | :box | :mppt | :inverter {
    catalog.get(model, :max_voltage) is not none and catalog.get(model, :max_current) is not none
  }

  var checks = List<Check>()
  for limit in Limit.all {
    rating = catalog.get(model, limit.rating)
    if rating is none and not is_needed(model.kind, limit) { continue }
    checks.push(Check { limit, load: load_against(limit, circuit, catalog), rating })
  }

  checks
}

fn load_against(limit: Limit, circuit: Piece, catalog: Catalog) -> Amount {
  claim is_load_for(limit, result, circuit, catalog)

  match limit {
    :voltage => load(circuit, :cold_voltage, catalog)
    :current => load(circuit, :design_current, catalog)
    :dc_power => load(circuit, :power, catalog)
    :ac_power => load(circuit, :ac_power, catalog)
    :inputs => Amount { at_least: inputs_of(circuit) * one }
    :mppts => Amount { at_least: circuit.count(:mppt) * one }
  }
}

// An MPPT isn't itself an input, but what's plugged into it is one of its inverter's.
fn inputs_of(piece: Piece) -> Int {
  claim result == plugged_into(piece).size

  proof inputs_by_groups(piece)
  piece.groups.sum(group => {
    group.numbers.size
      * (if group.piece.kind == :mppt { group.piece.groups.sum(it => it.numbers.size) } else { 1 })
  })
}

pub fn Check.verdict(self) -> Verdict {
  rating = @rating else return :unchecked
  if @load.at_least > rating { return :overloaded }
  if @load.gap is none { :within } else { :unchecked }
}

// It's rounded up, so that only a load within its rating shows as 100 or less.
pub fn Check.percent_used(self) -> Int? {
  rating = try @rating
  if @verdict() == :unchecked or rating == 0 { return none }
  Int.of((i128(@load.at_least) * 100 + (rating - 1)).floor_div(rating))
}

pub fn verdict_of(checks: [Check]) -> Verdict {
  // An overload is never hidden, even by a figure that's missing.
  claim (result == :overloaded) == any check in checks {
    check.rating is some(rating) and check.load.at_least > rating
  }

  // Nothing passes unless each of its loads is fully known, and is within a stated rating.
  claim (result == :within)
    == (checks.size > 0 and every check in checks {
      check.load.gap is none and check.rating is some(rating) and check.load.at_least <= rating
    })

  if checks.any(check => check.verdict() == :overloaded) { return :overloaded }
  if checks.is_empty() or checks.any(check => check.verdict() == :unchecked) { return :unchecked }
  :within
}

test "a load may reach its rating, but not pass it" {
  at_rating = Check { limit: :voltage, load: Amount { at_least: 1500 * one }, rating: 1500 * one }
  expect at_rating.verdict() == :within
  expect Check { ..at_rating, rating: 1500 * one - 1 }.verdict() == :overloaded
  expect Check { ..at_rating, rating: none }.verdict() == :unchecked
}
