// One item in the drawing: its symbol, its tags, its loads and its verdict.
import ../electrical/checks { Check, Verdict }
import ../farm/cards { Card }
import ../farm/tags { Step, copies, first_piece, tag_text }
import ../report/items { Item }
import ../report/wording { amount_text }
import ./names { drawn_name, extra_width }
import ./stamps { stamps_of, width_of }
import ./symbols { Silhouette, Symbol }

const gauge_width = 30

pub view Node(item: Item, shown_steps: [Step], on.select) {
  (card, tags) = (item.card, tag_text(shown_steps))
  is_chain = card.piece.kind == :panel and card.side_by_side() > 1

  <g
    class="node is-{item.verdict.name}"
    role="button"
    tabindex="0"
    on.click={on.select()}
    on.keydown.enter={on.select()}
    on.keydown.space.prevent={on.select()}
    aria-label="{tags}, {item.verdict.title}"
  >
    <title>"{card.piece.kind.title} {tags} {card.piece.model}"</title>
    <Cell item={item} class="target" fill="none"/>
    <Tags steps={shown_steps}/>
    <g class="symbol">
      if is_chain { <Chain count={card.side_by_side()}/> } else { <Stack card={card}/> }
    </g>
    <g transform="translate({if is_chain { 74 } else { 31 }} 0)">
      <text class="model" y="-6">{drawn_name(card.piece.model)}</text>
      for row, check in telling_checks(item) key row {
        <Reading check={check} y={14 + row * 13} has_gauge={not is_chain}/>
      }
      <Stamps item={item} y={15 + telling_checks(item).size * 13}/>
    </g>
  </g>
}

// The room that a node takes up.
pub view Cell(item: Item, ...rect) {
  usual_width = if item.card.piece.kind == :panel { 198 } else { 159 }

  <rect x="-27" y="-43" width={usual_width + extra_width(item)} height="88" rx="8" .../>
}

// Tags that were cut short could read the same. So long ones are squeezed, and of a very long list
// only the first is shown.
view Tags(steps: [Step]) {
  is_too_long = copies(steps) > 1 and tag_text(steps).char_count() > 40
  path = if is_too_long { first_piece(steps) } else { copy steps }
  own = tag_text(path[path.size - 1..]) + (if is_too_long { " etc." } else { "" })
  above = tag_text(path[..path.size - 1])

  // Its own part is in larger letters, so a long list of MPPTs runs out of room sooner.
  (small, large) = (above.char_count(), own.char_count())
  squeezed_to = if small + large > 27 or 5 * small + 8 * large > 164 { some(164) } else { none }

  <text class="tags" x="-20" y="-28" textLength={squeezed_to} lengthAdjust="spacingAndGlyphs">
    if not above.is_empty() { <tspan>"{above}."</tspan> }
    <tspan class="own">{own}</tspan>
  </text>
}

view Stack(card: Card) {
  for behind in reverse 1..min(card.side_by_side(), 3) {
    <g class="behind" transform="translate({3 * behind} {-3 * behind})">
      <Silhouette kind={card.piece.kind}/>
    </g>
  }
  <Symbol kind={card.piece.kind}/>
}

// The first and last of some panels in series.
view Chain(count: Int) {
  <path d="M17 0H33" class.skipping={count > 2}/>
  <Symbol kind={:panel}/>
  <g transform="translate(50 0)"><Symbol kind={:panel}/></g>
}

view Reading(check: Check, y: Int, has_gauge: Bool) {
  <g class="reading is-{check.verdict().name}" transform="translate(0 {y})">
    <text>{amount_text(check.load, check.limit.rating.unit)}</text>
    if has_gauge and check.percent_used() is some(percent) {
      <rect class="gauge" x="65" y="-6" width={gauge_width} height="4" rx="2"/>
      <rect
        class="used"
        x="65"
        y="-6"
        width={gauge_width * min(percent, 100) / 100}
        height="4"
        rx="2"
      />
    }
  </g>
}

view Stamps(item: Item, y: Int) {
  stamps = stamps_of(item)

  for at, stamp in stamps key stamp {
    <text class="stamp" class.is-caution={stamp == :caution} x={width_of(stamps[..at])} y={y}>
      {stamp.title}
    </text>
  }
}

// There's room for two readings, and one that's overloaded always gets a place.
fn telling_checks(item: Item) -> List<Check> {
  var checks = item.checks.sorted_by(check => check.verdict() != :overloaded)
  checks.truncate(2)
  checks.sorted_by(check => Int(check.limit))
}
