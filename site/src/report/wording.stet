// Says in a sentence what a check found.
import ../electrical/amounts { Amount, Gap }
import ../electrical/cautions { Caution, Edge }
import ../electrical/checks { Check }
import ../electrical/figures { Catalog, the_site }
import ../electrical/units { Bound, Unit }

// `rating` is the one that it's to be written beside, if any.
pub fn amount_text(amount: Amount, unit: Unit, rating: Int? = none) -> Text {
  known = unit.rounded(amount.at_least, beside: rating.map(it => Bound.most(it)))
  if amount.gap is none { return known }
  if amount.at_least == 0 { "? {unit.symbol}" } else { "≥ {known}" }
}

pub fn explain_check(check: Check) -> Text {
  unit = check.limit.rating.unit
  rating = check.rating else return "No rating is stated in {unit.symbol}."
  spare = rating - check.load.at_least
  if spare < 0 {
    // A very small excess would be rounded to nothing.
    excess = if unit.rounded(-spare) == unit.rounded(0) {
      unit.exact(-spare)
    } else {
      unit.rounded(-spare)
    }

    return "{check.limit.title} is {amount_text(check.load, unit, rating: rating)}, which is {excess} over the rating of {unit.exact(rating)}."
  }

  if check.load.gap is some(gap) { return "{check.limit.title} needs {gap_text(gap)}." }
  "{unit.rounded(spare)} to spare."
}

pub fn explain_caution(caution: Caution) -> Text {
  match caution {
    :no_panels => "There are no panels in this string."
    :no_mppts =>
      "Strings or boxes are plugged straight into this inverter, so their MPPTs aren't given."
    :uneven_strings(lowest, highest) =>
      "Strings of {volts(lowest)} and {volts(highest)} at 25 °C are in parallel."
    :past_edge(edge, load, stated) => explain_past_edge(edge, load, stated)
    :edge_unchecked(edge, gap) => "{subject(edge)} is unchecked, since that needs {gap_text(gap)}."
  }
}

fn explain_past_edge(edge: Edge, load: Int, stated: Int) -> Text {
  unit = edge.figure.unit
  (shown, figure) = (unit.rounded(load, beside: edge.bound(stated)), unit.exact(stated))
  match edge {
    :min => "A string falls to {shown} when it's hot, below the minimum of {figure}."
    :top => "A string works at {shown} when it's cold, above the top of {figure}."
    :clip => "The working current is {shown}, and is clipped at {figure}."
  }
}

table subject(edge: Edge) -> Str {
  :min  => "The minimum voltage"
  :top  => "The top voltage"
  :clip => "Clipping"
}

pub fn conditions_text(catalog: Catalog) -> Text {
  voltages = match catalog.get(the_site, :cold) {
    some(cold) => "Voltages are open-circuit, on a morning of {Unit.degrees.exact(cold)}."
    none => "No cold morning is stated, so voltages are open-circuit at 25 °C."
  }

  margin = catalog.get(the_site, :margin).map(it => "a margin of {Unit.percent.exact(it)}")
  "{voltages} Currents are short-circuit, with {margin else "no margin"}."
}

fn volts(value: Int) -> Text { Unit.volts.rounded(value) }

fn gap_text(gap: Gap) -> Text {
  owner = if gap.model.name.is_empty() { "the {gap.model.kind.name}" } else { gap.model.name }
  "“{gap.figure.word}” for {owner}"
}
