import ../farm/folding { fold }
import ../farm/outline { Count, Entry }
import ./units { one }

const strong = Model { kind: :panel, name: "Strong" }
const weak = Model { kind: :panel, name: "Weak" }

fn sample_catalog() -> Catalog {
  var catalog = Catalog {}
  catalog.figures[(the_site, :cold)] = -15 * one
  catalog.figures[(the_site, :margin)] = 25 * one
  catalog.figures[(strong, :voc)] = 50 * one
  catalog.figures[(strong, :voc_temp)] = -250_000
  catalog.figures[(strong, :isc)] = 12 * one
  catalog.figures[(strong, :imp)] = 11 * one
  catalog.figures[(weak, :voc)] = 40 * one
  catalog.figures[(weak, :isc)] = 8 * one
  catalog.figures[(weak, :imp)] = 7 * one
  catalog
}

fn panels(count: Count, model: Model) -> Entry {
  Entry { line: 1, count, kind: :panel, model: model.name }
}

fn holding(count: Count, kind: Kind, take parts: List<Entry>) -> Entry {
  Entry { line: 1, count, kind, model: "", parts }
}

fn load_on(entry: Entry, quantity: Quantity) -> Amount {
  load(fold(entry), quantity, sample_catalog())
}

fn exactly(units: Int) -> Amount { Amount { at_least: units * one } }

test "a box has its longest string's voltage, and all of its strings' currents" {
  short = holding(1, :string, [panels(18, strong)])
  spare = holding(1, :string, [])
  box = holding(1, :box, [short, holding(3, :string, [panels(20, strong)]), spare])
  expect load_on(box, :open_voltage) == exactly(1000)
  expect load_on(box, :lowest_open_voltage) == exactly(900)
  expect load_on(box, :cold_voltage) == exactly(1100)
  expect load_on(box, :short_current) == exactly(48)
  expect load_on(box, :design_current) == exactly(60)
}

test "a string of mixed panels shorts at its strongest, and works at its weakest" {
  mixed = holding(1, :string, [panels(2, weak), panels(3, strong)])
  expect load_on(mixed, :open_voltage) == exactly(230)
  expect load_on(mixed, :short_current) == exactly(12)
  expect load_on(mixed, :working_current) == exactly(7)
}

test "a missing coefficient leaves the cold voltage known only from below" {
  mixed = holding(1, :string, [panels(3, strong), panels(2, weak)])
  expect load_on(mixed, :cold_voltage)
    == Amount { at_least: (3 * 55 + 2 * 40) * one, gap: Gap { model: weak, figure: :voc_temp } }
}
