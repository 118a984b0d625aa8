// Places the items on a grid, with the utility at the left and the panels at the right. A parent
// shares a row with its first child, so unfolding a group moves nothing that's above it.
import ../farm/cards { Card }
import ../farm/tags { Step }
import ../report/design { Design }
import ../report/items { Item }
import ../report/wording { conditions_text }
import ./sizes { column_width, extra_width, last_column_width, row_height }

const left_margin = 116
const top_margin = 84
const least_width = 700

// A column is wider than usual by as much as its longest name or line of stamps needs.
pub data Column { heading: Text, x: Int, extra_width: Int }

pub data Spot { column: Int, row: Int }

// The middle of the symbol.
pub fn Spot.x(self, columns: [Column]) -> Int { columns[@column].x }

pub fn Spot.y(self) -> Int { top_margin + @row * row_height }

// `parent` is none at the top level. `bus_from` is the row of the sibling above, if there is one.
pub data Placed {
  key full_tags: Text,
  shown_steps: List<Step>,
  item: Item,
  spot: Spot,
  parent: Spot?,
  bus_from: Int?,
}

pub data Sheet {
  title: Text,
  conditions: Text,
  placed: List<Placed>,
  columns: List<Column>,
  width: Int,
  height: Int,
}

pub fn arrange(design: Design, items: [Item]) -> Sheet {
  placed = place(design, items)
  corner = Spot {
    column: placed.map(it => it.spot.column).max() else 0,
    row: placed.last()?.spot.row else 0,
  }

  columns = columns_for(placed, corner.column + 1)
  last = columns[corner.column]
  Sheet {
    title: "{design.title()}, {design.site.count(:panel).with_noun("panel", "panels")}",
    conditions: conditions_text(design.catalog()),
    columns,
    placed,
    width: max(last.x + last_column_width + last.extra_width, least_width),
    height: corner.y() + row_height,
  }
}

fn place(design: Design, items: [Item]) -> List<Placed> {
  mppt_column = column_for_mppts(items)

  // Strings line up, even where some have fewer boxes above them than others.
  string_column = items
      .filter(item => item.card.piece.kind == :string)
      .map(item => first_free_column(item.card, mppt_column))
      .max()
    else 0

  var placed = List<Placed>(), trail = List<Spot>(), row = 0
  for item in items {
    depth = item.card.path.size - 1
    bus_from = trail.get(depth)?.row
    if bus_from is not none { row += 1 }
    column = match item.card.piece.kind {
      :string => string_column
      :panel => string_column + 1
      else => first_free_column(item.card, mppt_column)
    }

    spot = Spot { column, row }
    trail.truncate(depth)
    placed.push(Placed {
      full_tags: item.card.full_tags(),
      shown_steps: design.shown_steps(item.card.path),
      item: copy item,
      spot,
      parent: trail.last(),
      bus_from,
    })

    trail.push(spot)
  }

  placed
}

// MPPTs have a column to themselves, if there are any, after all the inverters and transformers.
fn column_for_mppts(items: [Item]) -> Int? {
  if not items.any(item => item.card.piece.kind == :mppt) { return none }
  items.map(item => item.card.path.count(step => step.kind is :transformer | :inverter)).max()
}

// Boxes and strings come after that column, even those that aren't on an MPPT.
fn first_free_column(card: Card, mppt_column: Int?) -> Int {
  if card.piece.kind is not :transformer | :inverter and mppt_column is some(column) {
    return column + card.path.count(step => step.kind is :box | :string)
  }

  card.path.size - 1
}

fn columns_for(placed: [Placed], count: Int) -> List<Column> {
  var columns = List<Column>(), x = left_margin
  for column in 0..count {
    extra =
      placed.map(it => if it.spot.column == column { extra_width(it.item) } else { 0 }).max() else 0
    columns.push(Column { heading: heading(placed, column), x, extra_width: extra })
    x += column_width + extra
  }

  columns
}

fn heading(placed: [Placed], column: Int) -> Text {
  kinds = Set.of(placed.filter_map(it => if it.spot.column == column {
    some(it.item.card.piece.kind)
  } else {
    none
  }))

  kinds.map(kind => "{kind.plural}").join(", ")
}
