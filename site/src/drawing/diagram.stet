// The line diagram. Its styles are in site/sheet.css.
import ../selection
import ./arrangement { Column, Placed, Sheet, Spot }
import ./fold_button { FoldButton }
import ./node { Cell, Node }
import ./sizes { bus_offset, label_left, label_width, series_wire_right, series_wire_top }
import ./symbols { Symbol }

const grid_x = 34
const letter_width = 8

pub view Diagram(sheet: Sheet) {
  width = sheet.width
  first = Spot { column: 0, row: 0 }

  <svg
    id="sheet"
    class="diagram"
    viewBox="0 0 {width} {sheet.height + 24}"
    role="group"
    aria-label="Line diagram"
  >
    <rect class="paper" width="100%" height="100%"/>
    <text class="heading" x={grid_x - 18} y="24">"grid"</text>
    for at, column in sheet.columns key at {
      <Fitted
        words={column.heading}
        room={label_width}
        class="heading"
        x={column.x + label_left}
        y="24"
      />
    }
    <Highlight sheet={sheet}/>
    for placed in sheet.placed { <Wire placed={placed} columns={sheet.columns}/> }
    <g class="symbol" transform="translate({grid_x} {first.y()})"><Symbol kind={:site}/></g>
    for placed in sheet.placed {
      <g transform="translate({placed.spot.x(sheet.columns)} {placed.spot.y()})">
        <Node
          item={placed.item}
          shown_steps={placed.shown_steps}
          on.select={selection.select(placed.item.card.path)}
        />
        <FoldButton card={placed.item.card} shown_steps={placed.shown_steps}/>
      </g>
    }
    <g class="title-block" transform="translate(16 {sheet.height - 26})">
      <path d="M0 0H{width - 32}"/>
      <Fitted words={sheet.title} room={width - 32} class="name" y="20"/>
      <text y="37">{sheet.conditions}</text>
    </g>
  </svg>
}

// Words that are squeezed if they'd need more than their room.
view Fitted(words: Str, room: Int, ...text) {
  squeezed_to = if words.char_count() * letter_width > room { some(room) } else { none }

  <text textLength={squeezed_to} lengthAdjust="spacingAndGlyphs" ...>{words}</text>
}

view Highlight(sheet: Sheet) {
  placed = sheet.placed.first_where(it => selection.is_on(it.item.card)) else return

  <Cell
    id="selected"
    fill="none"
    item={placed.item}
    transform="translate({placed.spot.x(sheet.columns)} {placed.spot.y()})"
  />
}

view Wire(placed: Placed, columns: [Column]) {
  (x, y) = (placed.spot.x(columns), placed.spot.y())

  // The bus is the parent's or the grid's, even where a piece skips a column to reach it.
  bus_column = placed.parent.map(parent => parent.column + 1) else 0
  bus_x = columns[bus_column].x - bus_offset

  match placed.bus_from.map(row => Spot { column: 0, row }.y()) {
    none => <path class="wire" d="M{placed.parent?.x(columns) else grid_x} {y}H{x}"/>
    // Panels are in series, so the wire snakes back from the far end of those in the row above.
    some(above) if placed.item.card.piece.kind == :panel => <path
      class="wire"
      d="M{x + 17} {above}H{x + series_wire_right}V{y + series_wire_top}H{bus_x}V{y}H{x}"
    />
    some(above) => {
      <path class="bus" d="M{bus_x} {above}V{y}"/>
      <path class="wire" d="M{bus_x} {y}H{x}"/>
    }
  }
}
