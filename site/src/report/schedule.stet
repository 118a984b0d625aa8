// The equipment schedule, which lists the pieces one by one. A string's panels share a row.
import csv
import fields
import ../electrical/checks { Limit }
import ../electrical/figures { Catalog, the_site }
import ../electrical/units { one, plain_number }
import ../farm/kinds { Kind }
import ../farm/unfolding { Unfolding }
import ./design { Design }
import ./findings { Concern, topics_of }
import ./items { Item }

// `shown_tags` has each item's. `still_folded` is the first kind that there was no room to list one
// by one. `catalog` has the figures that the items were worked out for.
pub data Schedule {
  title: Text,
  catalog: Catalog,
  items: List<Item>,
  shown_tags: List<Text>,
  still_folded: Kind?,
}

fn Schedule.new(design: Design, take items: List<Item>, still_folded: Kind?) -> Schedule {
  shown_tags = items.map(item => design.shown_tags(item.card.path))
  Schedule { title: design.title(), catalog: design.catalog(), items, shown_tags, still_folded }
}

pub fn schedule_of(design: Design, most_rows: Size) -> Schedule {
  var still_folded: Kind? = none
  for depth in [Kind.string, Kind.box, Kind.mppt, Kind.inverter, Kind.transformer] {
    if design.site.count(depth) == 0 { continue }
    if design.items(Unfolding.down_to(depth), most_rows) is some(items) {
      return Schedule(design, items, still_folded)
    }

    still_folded = depth
  }

  Schedule(design, design.folded, still_folded)
}

// A load that isn't fully known is left blank, and so is `caution` if the piece has none.
pub data Row {
  position: Size,
  tag: Text,
  kind: Text,
  model: Text,
  quantity: Int,
  panels: Int,
  volts: F64?,
  amps: F64?,
  verdict: Text,
  caution: Text,
  notes: Text,
}

pub Row is fields.Fields

pub fn Schedule.rows(self) -> List<Row> {
  List.filled_by(@items.size, position => row_of(@items[position], @shown_tags[position], position))
}

fn row_of(item: Item, tag: Str, position: Size) -> Row {
  (card, piece) = (item.card, item.card.piece)
  Row {
    position,
    tag,
    kind: piece.kind.title,
    model: piece.model,
    quantity: card.copies(),
    panels: card.copies() * piece.count(:panel),
    volts: known_load(item, :voltage),
    amps: known_load(item, :current),
    verdict: item.verdict.title,
    caution: if item.cautions.is_empty() { "" } else { Concern.caution.title },
    notes: topics_of(item).map(topic => topic.message).join(" "),
  }
}

fn known_load(item: Item, limit: Limit) -> F64? {
  load = (try item.checks.first_where(check => check.limit == limit)).load
  if load.gap is none { F64(load.at_least) / F64(one) } else { none }
}

const headings: List<Text> = [
  "Tag", "Kind", "Model", "Quantity", "Panels", "Cold-morning V", "Design A", "Verdict", "Notes",
  "Cold °C", "Margin %",
]

pub fn Schedule.csv(self) -> Text {
  cold = @catalog.get(the_site, :cold).map(it => plain_number(it)) else ""
  margin = plain_number(@catalog.get(the_site, :margin) else 0)
  var out = csv.Writer.for_people(',')
  out.write_row(headings)
  var text = out.take_text()
  for row in @rows() {
    out.write_row([
      row.tag,
      row.kind,
      row.model,
      "{row.quantity}",
      "{row.panels}",
      cell(row.volts),
      cell(row.amps),
      row.verdict,
      row.notes,
    ])

    // These go round the writer, which would put the whole row in quotes for a minus sign.
    text.add("{out.take_text().trim_suffix("\r\n")},{cold},{margin}\r\n")
  }

  text
}

fn cell(value: F64?) -> Text { value.map(it => it.to_fixed(2)) else "" }
