// Compares made-up farms, from their text onward, with the plain model.
import ../farm/kinds { Kind }
import ../farm/unfolding { Unfolding }
import ./design { Design }
import ./items { Item }
import ./plain_farm { Writer, spelled_out }

fn unfolded_somehow(design: Design, edit writer: Writer) -> List<Item> {
  var unfolding = Unfolding.down_to(writer.one_of(Kind.all))
  for item in design.folded {
    if writer.rng.below(4) == 0 { unfolding.toggle(item.card.group()) }
  }

  design.items(unfolding, 100_000) else panic("the farm is small")
}

// Finds each piece as a reader would, by the text of the tags.
fn positions_by_tag(items: [Item]) -> Map<Text, Int> {
  var positions = Map<Text, Int>()
  for at, item in items {
    tags = spelled_out(item.card.tags())
    expect tags.size == item.card.copies()
    for tag in tags {
      expect not positions.has(tag)
      positions[tag] = at
    }
  }

  positions
}

test "the tags name each of the model's pieces once, and nothing else" (seed: u32) {
  var writer = Writer(seed)
  site = writer.write_layout()
  design = Design(writer.text())
  items = unfolded_somehow(design, edit writer)
  positions = positions_by_tag(items)
  expect positions.keys().sorted() == site.listed().map(it => it.tag).sorted()
  for listed in site.listed() {
    piece = items[positions[listed.tag]].card.piece
    expect (piece.kind, piece.model) == (listed.thing.kind, listed.thing.model)
  }
}

test "pieces in one parent are folded together just if they're identical" (seed: u32) {
  var writer = Writer(seed)
  site = writer.write_layout()
  positions = positions_by_tag(Design(writer.text()).folded)
  var shapes = Map<Int, Text>(), twins = Map<(Text, Text), Int>()
  for listed in site.listed() {
    (at, shape) = (positions[listed.tag], listed.thing.shape())
    parent: Text = listed.tag[..listed.tag.find_last('.') else 0]
    expect shapes.get_or_insert(at, shape) == shape
    expect twins.get_or_insert((parent, shape), at) == at
  }
}

fn mistaken_line(text: Str) -> Int? {
  _ = Design(text) catch mistake { return mistake.place.line }
  none
}

test "an exception that doesn't fit the model is a mistake on its line" (seed: u32) {
  var writer = Writer(seed)
  _ = writer.write_layout()
  for text in writer.misfits { expect mistaken_line(text) == text.lines().size }
}
