// Shows how a load was reached, so that it can be followed with a calculator.
import ../electrical/amounts { Rule, Share, test_temperature }
import ../electrical/figures { Catalog, Model, the_site }
import ../electrical/loads { Quantity, load, model_of, shares }
import ../electrical/units { Unit }
import ../farm/folding { Piece }
import ./wording { amount_text }

pub fn load_text(piece: Piece, quantity: Quantity, catalog: Catalog) -> Text {
  amount_text(load(piece, quantity, catalog), quantity.figure.unit)
}

pub fn working_text(piece: Piece, quantity: Quantity, catalog: Catalog) -> Text {
  answer = load_text(piece, quantity, catalog)
  if load(piece, quantity, catalog).gap is not none { return answer }

  steps = if piece.kind == :panel {
    panel_steps(model_of(piece), quantity, catalog)
  } else {
    combining_steps(
      quantity.rule_in(piece.kind),
      shares(piece, quantity, catalog),
      quantity.figure.unit,
    )
  }

  steps.map(it => "{it} = {answer}") else answer
}

fn panel_steps(model: Model, quantity: Quantity, catalog: Catalog) -> Text? {
  stated = quantity.figure.unit.exact(try catalog.get(model, quantity.figure))
  match quantity {
    :cold_voltage => {
      rise = Unit.percent_per_degree.exact(-(try catalog.get(model, :voc_temp)))
      chill = Unit.degrees.exact(test_temperature - (try catalog.get(the_site, :cold)))
      "{stated} × (1 + {rise} × {chill})"
    }
    :design_current => "{stated} + {Unit.percent.exact(try catalog.get(the_site, :margin))}"
    else => none
  }
}

fn combining_steps(rule: Rule, parts: [Share], unit: Unit) -> Text? {
  var copies = Map<Int, Int>()
  for share in parts {
    copies.get_or_insert(share.amount.at_least, 0) += share.copies
  }

  if rule == :sum and copies.size > 0 {
    return copies.map((value, count) => "{count} × {unit.exact(value)}").join(" + ")
  }

  if copies.size < 2 { return none }
  "{rule.name} of {copies.map((value, _) => unit.rounded(value)).join(" and ")}"
}
