// The piece that's being looked at. It's kept as an address, which outlasts folding and edits.
import ./farm/tags { Step, first_address }
import ./report/items { Item }
import ./workspace

var address = List<Int>()

pub live item: Item? = workspace.shown.first_where(it => it.card.has(@address))

pub fn select(path: [Step]) {
  @address = first_address(path)
  Window.scroll_into_view("selected")
}

pub fn clear() { @address.clear() }
