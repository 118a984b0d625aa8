// Makes up figures for a plain farm, and checks each piece by listing the panels that load it.
import ../electrical/checks { Limit, Verdict }
import ../farm/kinds { Kind }
import ./plain_farm { Listed, Thing, Writer, models_of }

// A value in millionths, with the line and the words that gave it.
pub data Stated { value: Int, line: Int, words: Text }

// Each is found by its kind, its model and its form, which has N for the number.
pub data Datasheets { stated: Map<(Kind, Text, Text), Stated> = Map() }

fn Datasheets.get(self, thing: Thing, form: Str) -> Stated? {
  @stated.get((thing.kind, thing.model, form))
}

fn Datasheets.of_site(self, form: Str) -> Int? { @stated.get((:site, "", form))?.value }

table Given | kind: Kind | form: Str        | least: Int  | most: Int {
  cold      | :site      | "cold N C"       | -40_000_000 | 25_000_000
  margin    | :site      | "margin N %"     | 0           | 60_000_000
  voc       | :panel     | "voc N V"        | 30_000_000  | 60_000_000
  drift     | :panel     | "voc-temp N %/C" | -500_000    | -50_000
  isc       | :panel     | "isc N A"        | 5_000_000   | 20_000_000
  power     | :panel     | "power N kW"     | 200_000     | 700_000
  ac        | :inverter  | "ac N kVA"       | 1_000_000   | 90_000_000
  // No check should use these.
  hot       | :site      | "hot N C"        | 25_000_000  | 90_000_000
  vmp       | :panel     | "vmp N V"        | 30_000_000  | 60_000_000
  vmp_drift | :panel     | "vmp-temp N %/C" | -500_000    | -50_000
  imp       | :panel     | "imp N A"        | 5_000_000   | 20_000_000
}

table rating_form(limit: Limit) -> Str {
  :voltage  => "max N V"
  :current  => "max N A"
  :dc_power => "max N kW"
  :ac_power => "max N kVA"
  :inputs   => "max N inputs"
  :mppts    => "max N mppts"
}

// The ratings that a kind needs in order to pass, and those that it may have besides.
pub table limits_for(kind: Kind) -> (List<Limit>, List<Limit>) {
  :site        => ([], [])
  :transformer => ([:ac_power], [:inputs])
  :inverter    => ([:voltage, :current], [:dc_power, :inputs, :mppts])
  :mppt        => ([:voltage, :current], [:dc_power, :inputs])
  :box         => ([:voltage, :current], [:inputs])
  :string      => ([:voltage, :current], [])
  :panel       => ([:voltage], [:current])
}

// The figures of a working range. No check should use these either.
table Edge | form: Str {
  min      | "min N V"
  top      | "top N V"
  clip     | "clip N A"
}

pub fn write_figures(edit writer: Writer, site: Thing) -> Datasheets {
  var sheets = Datasheets {}
  missing_in_ten = writer.one_of([0, 1, 3])
  for given in Given.all {
    for model in models_of(given.kind) {
      if writer.rng.below(10) < missing_in_ten or (given.kind == :site and model != "") { continue }
      value = given.least + writer.rng.below(given.most - given.least)
      sheets.write(
        edit writer,
        (given.kind, model, given.form),
        min(value, sheets.ceiling(given, model)),
      )
    }
  }

  // A rating is mostly at one piece's load or a millionth under it, where a slip would show.
  var pieces = site.listed(), rated = Set<(Kind, Text)>()
  writer.rng.shuffle(edit pieces)
  for piece in pieces {
    (kind, model) = (piece.thing.kind, piece.thing.model)
    if rated.has((kind, model)) { continue }
    rated.add((kind, model))
    for limit in limits_for(kind).0 + limits_for(kind).1 {
      if writer.rng.below(10) < missing_in_ten { continue }
      value = sheets.load(piece, limit).least + writer.one_of([-1, 0, 0, 900_000_000])
      sheets.write(edit writer, (kind, model, rating_form(limit)), max(value, 0))
    }

    for edge in Edge.all {
      if kind is not :inverter | :mppt or writer.rng.below(3) == 0 { continue }
      value = sheets.working_load(piece.thing, edge).least + writer.one_of([-1, 0, 1])
      sheets.write(edit writer, (kind, model, edge.form), max(value, 0))
    }
  }

  sheets
}

// A Vmp over its panel's Voc is a mistake, and so is an Imp over its Isc.
fn Datasheets.ceiling(self, given: Given, model: Str) -> Int {
  above = match given {
    :vmp => Given.voc
    :imp => Given.isc
    else => return given.most
  }

  @stated.get((:panel, model, above.form))?.value else given.most
}

fn Datasheets.write(edit self, edit writer: Writer, key: (Kind, Text, Text), value: Int) {
  (kind, model, form) = key
  sign = if value < 0 { "-" } else { "" }
  words =
    form.replace("N", "{sign}{value.abs() / 1_000_000}.{(value.abs() % 1_000_000).zero_pad(6)}")
  writer.lines.push("{kind.name} {model}: {words}")
  @stated[key] = Stated { value, line: writer.lines.size, words }
}

// With a figure missing, a load isn't known, but it's no less than `least`.
pub data Load { least: Int, is_known: Bool }

fn added(loads: [Load]) -> Load {
  Load { least: loads.sum(it => it.least), is_known: loads.all(it => it.is_known) }
}

fn highest(loads: [Load]) -> Load {
  Load { least: loads.map(it => it.least).max() else 0, is_known: loads.all(it => it.is_known) }
}

fn lowest(loads: [Load]) -> Load {
  Load { least: loads.map(it => it.least).min() else 0, is_known: loads.all(it => it.is_known) }
}

fn all_of(kind: Kind, top: Thing) -> List<Thing> {
  if top.kind == kind { [top] } else { top.parts.flat_map(part => all_of(kind, part)) }
}

fn Datasheets.load(self, piece: Listed, limit: Limit) -> Load {
  top = if piece.thing.kind == :panel { piece.parent } else { piece.thing }
  strings = all_of(:string, top)
  match limit {
    :voltage => highest(strings.map(string => added(string.parts.map(panel => @volts(panel)))))
    :current => added(strings.map(string => highest(string.parts.map(panel => @amps(panel)))))
    :dc_power => added(all_of(:panel, top).map(panel => @as_stated(panel, :power)))
    :ac_power => added(all_of(:inverter, top).map(inverter => @as_stated(inverter, :ac)))
    :inputs => Load { least: inputs_on(top).size * 1_000_000, is_known: true }
    :mppts => Load { least: all_of(:mppt, top).size * 1_000_000, is_known: true }
  }
}

fn inputs_on(top: Thing) -> List<Thing> {
  top.parts.filter(part => part.kind != :mppt)
    + top.parts.filter(part => part.kind == :mppt).flat_map(mppt => mppt.parts)
}

fn Datasheets.as_stated(self, thing: Thing, given: Given) -> Load {
  stated = @get(thing, given.form)
  Load { least: stated?.value else 0, is_known: stated is not none }
}

fn Datasheets.volts(self, panel: Thing) -> Load { @volts_at(panel, :voc, :drift, :cold) }

fn Datasheets.volts_at(self, panel: Thing, voltage: Given, coefficient: Given, day: Given) -> Load {
  stated = @as_stated(panel, voltage)
  (some(drift), some(degrees)) = (@get(panel, coefficient.form)?.value, @of_site(day.form))
    else return Load { ..stated, is_known: false }
  fall = (i128(stated.least) * drift * (25_000_000 - degrees)).floor_div(100_000_000_000_000)
  Load { ..stated, least: stated.least - Int(fall) }
}

fn Datasheets.amps(self, panel: Thing) -> Load {
  isc = @as_stated(panel, :isc)
  percent = 100_000_000 + (@of_site(Given.margin.form) else 0)
  Load { ..isc, least: (isc.least * percent + 99_999_999) / 100_000_000 }
}

pub data Judged { limit: Limit, load: Load, rating: Stated? }

pub fn Judged.is_over(self) -> Bool { @rating is some(rating) and @load.least > rating.value }

pub fn Datasheets.judge(self, piece: Listed) -> List<Judged> {
  (needed, optional) = limits_for(piece.thing.kind)
  (needed + optional)
    .map(limit => Judged {
      limit,
      load: @load(piece, limit),
      rating: @get(piece.thing, rating_form(limit)),
    })
    .filter(it => needed.has(it.limit) or it.rating is not none)
}

pub fn Datasheets.verdict(self, piece: Listed) -> Verdict {
  judged = @judge(piece)
  if judged.any(it => it.is_over()) { return :overloaded }
  if judged.all(it => it.load.is_known and it.rating is not none) { :within } else { :unchecked }
}

fn strings_with_panels(top: Thing) -> List<Thing> {
  all_of(:string, top).filter(string => not string.parts.is_empty())
}

fn Datasheets.working_load(self, top: Thing, edge: Edge) -> Load {
  strings = strings_with_panels(top)
  match edge {
    :min => lowest(
      strings.map(it => added(it.parts.map(panel => @volts_at(panel, :vmp, :vmp_drift, :hot))))
    )
    :top => highest(
      strings.map(it => added(it.parts.map(panel => @volts_at(panel, :vmp, :vmp_drift, :cold))))
    )
    :clip => added(strings.map(it => lowest(it.parts.map(panel => @as_stated(panel, :imp)))))
  }
}

// Each is a word, and then any load and figure that it's about.
pub fn Datasheets.cautions(self, thing: Thing) -> List<Text> {
  var cautions = List<Text>()
  if thing.kind == :string and thing.parts.is_empty() { cautions.push("empty") }
  if @get(thing, "max N mppts") is not none and thing.parts.any(it => it.kind is :box | :string) {
    cautions.push("direct")
  }

  strings = strings_with_panels(thing)
  if strings.is_empty() { return cautions }

  vocs = strings.map(it => added(it.parts.map(panel => @as_stated(panel, :voc))))
  (low, high) = (lowest(vocs), highest(vocs))
  if thing.kind is :box | :mppt and low.is_known and low.least * 20 < high.least * 19 {
    cautions.push("uneven {low.least} {high.least}")
  }

  for edge in Edge.all {
    figure = @get(thing, edge.form)?.value else continue
    load = @working_load(thing, edge)
    if not load.is_known {
      cautions.push("{edge.name}?")
    } else if (if edge == :min { load.least < figure } else { load.least > figure }) {
      cautions.push("{edge.name} {load.least} {figure}")
    }
  }

  cautions
}
