// All that's known about the selected item, with the sums behind its checks.
import icons { Icon }
import ../electrical/checks { Check }
import ../electrical/figures { Catalog }
import ../farm/cards { Card }
import ../farm/folding { Piece }
import ../report/items { Item }
import ../report/wording { amount_text, explain_caution, explain_check }
import ../report/working { load_text, working_text }
import ../selection
import ../source
import ../workspace

pub view Inspector(item: Item) {
  (piece, shown_tags) = (item.card.piece, workspace.design.shown_tags(item.card.path))

  <aside class="inspector" aria-label="Selected equipment">
    <header>
      <h2>{shown_tags}</h2>
      if shown_tags != item.card.full_tags() {
        <span class="full-tag muted">"Full tag: {item.card.full_tags()}"</span>
      }
      <span class="pill is-{item.verdict.name}">{item.verdict.title}</span>
      <p class="muted">{summary(item.card)}</p>
      <Links card={item.card}/>
      <button class="ghost icon small" aria-label="Close" on.click={selection.clear()}>
        <Icon name={icons.x}/>
      </button>
    </header>
    <ul class="checks">
      for check in item.checks key check.limit { <CheckRow check={check}/> }
      for at, caution in item.cautions key at {
        <li class="toned is-caution"><small>{explain_caution(caution)}</small></li>
      }
    </ul>
    <Working piece={piece} catalog={workspace.design.catalog()}/>
  </aside>
}

fn summary(card: Card) -> Text {
  (kind, each) = (card.piece.kind, card.piece.count(:panel))
  named = "{kind.counted(card.copies())} {card.piece.model}"
  panels = each.with_noun("panel", "panels")
  if kind == :panel {
    return "{named.trim()}, checked at the whole string's voltage"
  }

  if card.copies() == 1 { return "{named.trim()}, with {panels}" }
  "{named.trim()}, with {panels} each and {(each * card.copies()).with_commas()} in all"
}

// While the text has a mistake, the design is of an older text, whose lines may have moved.
view Links(card: Card) {
  if workspace.mistake is not none { return }

  for place in workspace.design.lines_of(card.path) key place.line {
    <button class="ghost small" on.click={source.go_to(place)}>"Line {place.line}"</button>
  }
  if unchanged_exception(card) is some(line) {
    <button class="small" on.click={source.add_exception(line)}>"Add an exception"</button>
  }
}

// An exception for just this card, which changes nothing until its count is edited.
fn unchanged_exception(card: Card) -> Text? {
  held = (try card.piece.groups.first()).piece.kind
  if card.piece.groups.any(group => group.piece.kind != held) { return none }
  "except {card.full_tags()}: {card.piece.held_count} {held.plural}"
}

view CheckRow(check: Check) {
  unit = check.limit.rating.unit

  <li class="is-{check.verdict().name}">
    <span>{check.limit.title}</span>
    <strong>
      {amount_text(check.load, unit, rating: check.rating)}
      if check.rating is some(rating) { " of {unit.exact(rating)}" }
    </strong>
    <div class="meter"><div style.width="{min(check.percent_used() else 0, 100)}%"></div></div>
    <small class="toned">{explain_check(check)}</small>
  </li>
}

view Working(piece: Piece, catalog: Catalog) {
  <dl class="working">
    <dt>"Cold morning"</dt><dd>{working_text(piece, :cold_voltage, catalog)}</dd>
    <dt>"Design current"</dt><dd>{working_text(piece, :design_current, catalog)}</dd>
    <dt>"DC power"</dt><dd>{working_text(piece, :power, catalog)}</dd>
    <dt>"Voc, Isc at 25 °C"</dt>
    <dd>
      "{load_text(piece, :open_voltage, catalog)}, {load_text(piece, :short_current, catalog)}"
    </dd>
    <dt>"Vmp, Imp at 25 °C"</dt>
    <dd>
      "{load_text(piece, :working_voltage, catalog)}, {load_text(piece, :working_current, catalog)}"
    </dd>
    <dt>"Lowest hot Vmp"</dt><dd>{load_text(piece, :lowest_hot_voltage, catalog)}</dd>
    if piece.kind is :inverter | :mppt {
      <dt>"Highest cold Vmp"</dt><dd>{working_text(piece, :highest_cold_vmp, catalog)}</dd>
      <dt>"Working current"</dt><dd>{working_text(piece, :working_current, catalog)}</dd>
    }
  </dl>
}
