// Reads a figure such as "voc 49.6 V" or "max 1.2MW", and refuses one that can't be right.
import ../electrical/figures { Catalog, Figure, Model, has_figure, ordered_pairs }
import ../electrical/units { Millionths, Unit }
import ../farm/kinds { Kind }
import ./phrases { Phrase, Place }

// The figures that have been read, and where each one was written.
pub type StatedFigures {
  pub readonly catalog: Catalog = Catalog {},
  pub readonly places: Map<(Model, Figure), Place> = Map(),
}
  // A figure that no panel could have is a slip, which can make a string's loads look too low.
  claim every model: Model { could_be_real(model, @catalog) }

spec fn could_be_real(model: Model, catalog: Catalog) -> Bool {
  (if catalog.get(model, :voc_temp) is some(drift) { -1_000_000 <= drift <= -50_000 })
    and (if catalog.get(model, :vmp_temp) is some(drift) { -1_000_000 <= drift <= -50_000 })
    and (if catalog.get(model, :vmp) is some(vmp) and catalog.get(model, :voc) is some(voc) {
      vmp <= voc
    })
    and (if catalog.get(model, :imp) is some(imp) and catalog.get(model, :isc) is some(isc) {
      imp <= isc
    })
}

pub fn StatedFigures.new() -> StatedFigures { StatedFigures {} }

pub fn StatedFigures.add(edit self, model: Model, phrase: Phrase) {
  (figure, value) = read_figure(phrase, model.kind)
  key = (copy model, figure)
  if @places.get(key) is some(earlier) {
    fail phrase.mistake("This figure was already given, on line {earlier.line}.")
  }

  @check_order(phrase, model, figure, value)
  @places[key] = phrase.place()
  spec before = @catalog
  @catalog.figures[key] = value
  prove every other: Figure {
    @catalog.get(model, other)
      == if other == figure { some(value) } else { before.get(model, other) }
  }
}

fn StatedFigures.check_order(self, phrase: Phrase, model: Model, figure: Figure, value: Int) {
  claim if succeeds {
    match figure {
      :vmp => value <= (@catalog.get(model, :voc) else value)
      :imp => value <= (@catalog.get(model, :isc) else value)
      :voc => value >= (@catalog.get(model, :vmp) else value)
      :isc => value >= (@catalog.get(model, :imp) else value)
      else => true
    }
  }

  for (lesser, greater) in ordered_pairs {
    low = if figure == lesser { value } else { @catalog.get(model, lesser) else continue }
    high = if figure == greater { value } else { @catalog.get(model, greater) else continue }
    if low > high {
      fail phrase.mistake(
        "This panel's “{lesser.word}” of {lesser.unit.exact(low)} is over its “{greater.word}” of {greater.unit.exact(high)}, which no panel's can be."
      )
    }
  }
}

// Each spelling, in lower case, with its size in thousandths of the unit.
table unit_spelled(spelling: Str) -> (Unit, Int)? {
  "v" or "vdc"             => (:volts, 1000)
  "kv"                     => (:volts, 1_000_000)
  "a"                      => (:amps, 1000)
  "ka"                     => (:amps, 1_000_000)
  "w" or "wp"              => (:kilowatts, 1)
  "kw" or "kwp"            => (:kilowatts, 1000)
  "mw" or "mwp"            => (:kilowatts, 1_000_000)
  "va"                     => (:kilovolt_amps, 1)
  "kva"                    => (:kilovolt_amps, 1000)
  "mva"                    => (:kilovolt_amps, 1_000_000)
  "input" or "inputs"      => (:inputs, 1000)
  "mppt" or "mppts"        => (:mppts, 1000)
  "c" or "°c"              => (:degrees, 1000)
  "%"                      => (:percent, 1000)
  "%/c" or "%/°c" or "%/k" => (:percent_per_degree, 1000)
  else                     => none
}

fn read_figure(phrase: Phrase, kind: Kind) -> (Figure, Int) {
  // A figure outside its range could make a load that's partly known look larger than it is.
  claim if succeeds { has_figure(kind, result.0) and result.0.allows(result.1) }

  (word, quantity) = phrase.first_word()
  offered = Figure.all.filter(figure => has_figure(kind, figure))
  named = offered.filter(figure => word.says(figure.word))
  if named.is_empty() {
    fail word.mistake(
      "{kind.title} figures begin with {either(offered.map(figure => "{figure.word}"))}."
    )
  }

  (number, spelling) = number_and_unit(quantity.text)
    else fail phrase.mistake("Put a number after “{word.text}”, with up to six decimals.")
  wrong_unit = phrase.mistake(
    "Give this figure's unit as {either(named.map(figure => "{figure.unit.symbol}"))}."
  )
  (unit, thousandths) = unit_spelled(spelling) else fail wrong_unit
  figure = named.first_where(it => it.unit == unit) else fail wrong_unit

  if number.checked_mul(thousandths) is some(scaled) and figure.allows(scaled / 1000) {
    return (figure, scaled / 1000)
  }

  fail phrase.mistake(
    "“{figure.word}” goes from {unit.exact(figure.least.units)} to {unit.exact(figure.most.units)}."
  )
}

fn number_and_unit(typed: Str) -> (Int, Text)? {
  text = typed.replace("−", "-").replace("–", "-")
  end = text.bytes.find_where(byte => byte is not '0'..='9' | '.' | '-' | '+') else text.size
  number = try Millionths.read(text[..end])
  (number.units, text[end..].replace(" ", "").lower_ascii())
}

// Commas part the figures, so one inside a number could be read two ways, and is refused.
pub fn figures_in(line: Phrase) -> List<Phrase> {
  bytes = line.text.bytes
  for at in 2..bytes.size {
    if bytes[at - 1] == ',' and bytes[at - 2].is_digit() and bytes[at].is_digit() {
      fail line.part(at - 2, at + 1).mistake("Write numbers without commas, as in 1500 or 49.6.")
    }
  }

  line.items()
}

fn either(choices: [Text]) -> Text {
  var distinct = List<Text>()
  for choice in choices {
    if not distinct.has(choice) { distinct.push(choice) }
  }

  last = distinct.pop() else return ""
  if distinct.is_empty() { last } else { "{distinct.join(", ")} or {last}" }
}
