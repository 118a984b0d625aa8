// The piece that's being looked at. It's kept as an address, which outlasts folding and edits.
import ./farm/cards { Card }
import ./farm/tags { Step, first_address }
import ./report/items { Item }

var address = List<Int>()

pub fn among(items: [Item]) -> Item? { items.first_where(it => is_on(it.card)) }

pub fn is_on(card: Card) -> Bool { card.has(@address) }

pub fn select(path: [Step]) {
  @address = first_address(path)
  Window.scroll_into_view("selected")
}

pub fn clear() { @address.clear() }
