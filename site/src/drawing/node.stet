// One item in the drawing: its symbol, its tags, its loads and its verdict.
import ../electrical/checks { Check, Verdict }
import ../farm/cards { Card }
import ../farm/tags { Step, copies, first_piece, tag_text }
import ../report/items { Item }
import ../report/wording { amount_text }
import ./names { drawn_name }
import ./sizes {
  cell_left, cell_right, cell_top, chain_words_left, extra_width, label_left, label_width,
  panel_cell_right, row_height, words_left,
}
import ./stamps { stamps_of, width_of }
import ./symbols { Silhouette, Symbol }

const gauge_width = 30

pub view Node(item: Item, shown_steps: [Step], on.select) {
  (card, tags) = (item.card, tag_text(shown_steps))
  is_chain = card.piece.kind == :panel and card.side_by_side() > 1

  <g
    class="node is-{item.verdict.name}"
    role="button"
    tabindex="0"
    on.click={on.select()}
    on.keydown.enter={on.select()}
    on.keydown.space.prevent={on.select()}
    aria-label="{tags}, {item.verdict.title}"
  >
    <title>"{card.piece.kind.title} {tags} {card.piece.model}"</title>
    <Cell item={item} class="target" fill="none"/>
    <Tags steps={shown_steps}/>
    <g class="symbol">
      if is_chain { <Chain count={card.side_by_side()}/> } else { <Stack card={card}/> }
    </g>
    <g transform="translate({if is_chain { chain_words_left } else { words_left }} 0)">
      <text class="model" y="-6">{drawn_name(card.piece.model)}</text>
      for row, check in telling_checks(item) key row {
        <Reading check={check} y={14 + row * 13} has_gauge={not is_chain}/>
      }
      <Stamps item={item} y={15 + telling_checks(item).size * 13}/>
    </g>
  </g>
}

// The room that a node takes up.
pub view Cell(item: Item, ...rect) {
  usual_right = if item.card.piece.kind == :panel { panel_cell_right } else { cell_right }
  width = usual_right - cell_left + extra_width(item)

  <rect x={cell_left} y={cell_top} width={width} height={row_height} rx="8" .../>
}

// Tags that were cut short could read the same. So long ones are squeezed, and of a very long list
// only the first is shown.
view Tags(steps: [Step]) {
  is_too_long = copies(steps) > 1 and tag_text(steps).char_count() > 40
  path = if is_too_long { first_piece(steps) } else { copy steps }
  own = tag_text(path[path.size - 1..]) + (if is_too_long { " etc." } else { "" })
  above = tag_text(path[..path.size - 1])
  squeezed_to = if tag_width(above, own) > label_width { some(label_width) } else { none }

  <text
    class="tags"
    x={label_left}
    y="-28"
    textLength={squeezed_to}
    lengthAdjust="spacingAndGlyphs"
  >
    if not above.is_empty() { <tspan>"{above}."</tspan> }
    <tspan class="own">{own}</tspan>
  </text>
}

// About how wide a tag's letters are. Those of its own step are larger and bold, as sheet.css says.
const small_letter = 5
const large_letter = 8
const average_letter = 6

// The larger of two estimates. One counts each size of letter, since a long list of MPPTs is all in
// large ones. The other takes the average, which is safer for a deep tag that's mostly capitals.
fn tag_width(above: Str, own: Str) -> Int {
  (small, large) = (above.char_count(), own.char_count())
  max(small * small_letter + large * large_letter, (small + large) * average_letter)
}

view Stack(card: Card) {
  for behind in reverse 1..min(card.side_by_side(), 3) {
    <g class="behind" transform="translate({3 * behind} {-3 * behind})">
      <Silhouette kind={card.piece.kind}/>
    </g>
  }
  <Symbol kind={card.piece.kind}/>
}

// The first and last of some panels in series.
view Chain(count: Int) {
  <path d="M17 0H33" class.skipping={count > 2}/>
  <Symbol kind={:panel}/>
  <g transform="translate(50 0)"><Symbol kind={:panel}/></g>
}

view Reading(check: Check, y: Int, has_gauge: Bool) {
  <g class="reading is-{check.verdict().name}" transform="translate(0 {y})">
    <text>{amount_text(check.load, check.limit.rating.unit)}</text>
    if has_gauge and check.percent_used() is some(percent) {
      <rect class="gauge" x="65" y="-6" width={gauge_width} height="4" rx="2"/>
      <rect
        class="used"
        x="65"
        y="-6"
        width={gauge_width * min(percent, 100) / 100}
        height="4"
        rx="2"
      />
    }
  </g>
}

view Stamps(item: Item, y: Int) {
  stamps = stamps_of(item)

  for at, stamp in stamps key stamp {
    <text class="stamp" class.is-caution={stamp == :caution} x={width_of(stamps[..at])} y={y}>
      {stamp.title}
    </text>
  }
}

// There's room for two readings, and one that's overloaded always gets a place.
fn telling_checks(item: Item) -> List<Check> {
  var checks = item.checks.sorted_by(check => check.verdict() != :overloaded)
  checks.truncate(2)
  checks.sorted_by(check => Int(check.limit))
}
