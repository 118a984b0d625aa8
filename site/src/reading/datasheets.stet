// Reads a figure such as "voc 49.6 V" or "max 1.2MW".
import ../electrical/figures { Figure, has_figure }
import ../electrical/units { Millionths, Unit }
import ../farm/kinds { Kind }
import ./phrases { Phrase }

// Each spelling, in lower case, with its size in thousandths of the unit.
table unit_spelled(spelling: Str) -> (Unit, Int)? {
  "v" or "vdc"             => (:volts, 1000)
  "kv"                     => (:volts, 1_000_000)
  "a"                      => (:amps, 1000)
  "ka"                     => (:amps, 1_000_000)
  "w" or "wp"              => (:kilowatts, 1)
  "kw" or "kwp"            => (:kilowatts, 1000)
  "mw" or "mwp"            => (:kilowatts, 1_000_000)
  "va"                     => (:kilovolt_amps, 1)
  "kva"                    => (:kilovolt_amps, 1000)
  "mva"                    => (:kilovolt_amps, 1_000_000)
  "input" or "inputs"      => (:inputs, 1000)
  "mppt" or "mppts"        => (:mppts, 1000)
  "c" or "°c"              => (:degrees, 1000)
  "%"                      => (:percent, 1000)
  "%/c" or "%/°c" or "%/k" => (:percent_per_degree, 1000)
  else                     => none
}

pub fn read_figure(phrase: Phrase, kind: Kind) -> (Figure, Int) {
  // A figure outside its range could make a load that's partly known look larger than it is.
  claim if succeeds { has_figure(kind, result.0) and result.0.allows(result.1) }

  (word, quantity) = phrase.first_word()
  offered = Figure.all.filter(figure => has_figure(kind, figure))
  named = offered.filter(figure => word.says(figure.word))
  if named.is_empty() {
    fail word.mistake(
      "{kind.title} figures begin with {either(offered.map(figure => "{figure.word}"))}."
    )
  }

  (number, spelling) = number_and_unit(quantity.text)
    else fail phrase.mistake("Put a number after “{word.text}”, with up to six decimals.")
  wrong_unit = phrase.mistake(
    "Give this figure's unit as {either(named.map(figure => "{figure.unit.symbol}"))}."
  )
  (unit, thousandths) = unit_spelled(spelling) else fail wrong_unit
  figure = named.first_where(it => it.unit == unit) else fail wrong_unit

  if number.checked_mul(thousandths) is some(scaled) and figure.allows(scaled / 1000) {
    return (figure, scaled / 1000)
  }

  fail phrase.mistake(
    "“{figure.word}” goes from {unit.exact(figure.least.units)} to {unit.exact(figure.most.units)}."
  )
}

fn number_and_unit(typed: Str) -> (Int, Text)? {
  text = typed.replace("−", "-").replace("–", "-")
  end = text.bytes.find_where(byte => byte is not '0'..='9' | '.' | '-' | '+') else text.size
  number = try Millionths.read(text[..end])
  (number.units, text[end..].replace(" ", "").lower_ascii())
}

// Commas part the figures, so one inside a number could be read two ways, and is refused.
pub fn figures_in(line: Phrase) -> List<Phrase> {
  bytes = line.text.bytes
  for at in 2..bytes.size {
    if bytes[at - 1] == ',' and bytes[at - 2].is_digit() and bytes[at].is_digit() {
      fail line.part(at - 2, at + 1).mistake("Write numbers without commas, as in 1500 or 49.6.")
    }
  }

  line.items()
}

fn either(choices: [Text]) -> Text {
  var distinct = List<Text>()
  for choice in choices {
    if not distinct.has(choice) { distinct.push(choice) }
  }

  last = distinct.pop() else return ""
  if distinct.is_empty() { last } else { "{distinct.join(", ")} or {last}" }
}
