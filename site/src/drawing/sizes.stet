// The sizes that the drawing's parts have to agree on. Positions are from a symbol's middle.
import ../report/items { Item }
import ./names { name_width }
import ./stamps { stamps_of, width_of }

pub const column_width = 172
pub const row_height = 88

// What the sheet has to the right of the last column's symbols.
pub const last_column_width = 176

// A bus runs this far to the left of the symbols that it joins.
pub const bus_offset = 36

// A tag or a heading may reach almost to where the next column's begins.
pub const label_left = -20
pub const label_width = column_width - 8

// A node's cell is a row high, and stops just short of the next column's bus. Panels come last, so
// theirs stops just short of the sheet's edge.
pub const cell_left = -27
pub const cell_top = 1 - row_height / 2
pub const cell_right = column_width - bus_offset - 4
pub const panel_cell_right = last_column_width - 5

// The wire from one row of panels to the next keeps just inside their cells.
pub const series_wire_right = panel_cell_right - 7
pub const series_wire_top = cell_top + 1

// Where the name, the readings and the stamps begin, beside one symbol or a chain of two panels.
pub const words_left = 31
pub const chain_words_left = 74

// What those words have in a column of the usual width, with a gap before the cell's edge.
const usual_room = cell_right - words_left - 7

// How much wider than usual an item is, for the sake of its name or its stamps.
pub fn extra_width(item: Item) -> Int {
  needed = max(name_width(item.card.piece.model), width_of(stamps_of(item)))
  max(needed - usual_room, 0)
}
