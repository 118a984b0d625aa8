// A description that has been read, folded and checked. None of this depends on what's unfolded.
import ../electrical/checks { Verdict }
import ../electrical/figures { Catalog }
import ../electrical/loads { model_of }
import ../farm/cards { Card, circuit_path, count_on, is_true_to, list_cards, names }
import ../farm/folding { Piece, count_in, fold, stands_for }
import ../farm/kinds { Kind }
import ../farm/outline { Entry, written_count }
import ../farm/short_tags { is_path_in, short_tags_are_unique, shortened }
import ../farm/tags { Step, names_one_piece, product, tag_text, tags_are_unique }
import ../farm/unfolding { Unfolding }
import ../reading/description { Description, read_description }
import ../reading/phrases { Place }
import ./items { Item, check_cards, is_checked_on }

pub type Design {
  pub readonly description: Description,
  pub readonly site: Piece,
  pub readonly folded: List<Item>,
}
  claim @site.kind == :site and stands_for(@site, @description.site)
  claim every kinds: List<Kind> {
    count_in(@site, kinds) == written_count(@description.site, kinds)
  }
  // The site itself is the one piece that has no item.
  claim 1 + @folded.sum(item => product(item.card.path)) == count_in(@site, Kind.all)
  claim has_each_once(@folded, @site)
  claim every item in @folded { is_path_in(@site, item.card.path) }
  claim every item in @folded {
    is_right(item, @description.site, @description.figures.catalog)
  }

pub fn Design.new(text: Str) -> Design {
  description = read_description(text)
  site = fold(description.site)
  folded = items_of(site, description.figures.catalog, Unfolding.folded(), 1 << 56)
    else panic("no list is that long")
  Design { description, site, folded }
}

pub fn Design.catalog(self) -> read Catalog { @description.figures.catalog }

pub fn Design.title(self) -> Text {
  name = @description.settings.name
  if name.is_empty() { "Solar farm" } else { name }
}

// The steps of a path that are in its tag, as that's shown.
pub fn Design.shown_steps(self, path: [Step]) -> List<Step> {
  if @description.settings.has_short_tags { shortened(@site, path) } else { path }
}

pub fn Design.shown_tags(self, path: [Step]) -> Text {
  claim @description.settings.has_short_tags or result == tag_text(path)

  tag_text(@shown_steps(path))
}

// Whether they're short or full, no two pieces are shown with the same tag.
pub proof fn shown_tags_are_unique(design: Design, a: [Step], b: [Step]) {
  require is_path_in(design.site, a) and names_one_piece(a)
  require is_path_in(design.site, b) and names_one_piece(b)
  require design.shown_tags(a) == design.shown_tags(b)
  claim a == b

  if design.description.settings.has_short_tags {
    short_tags_are_unique(design.site, a, b)
  } else {
    tags_are_unique(a, b)
  }
}

// The equipment, without the site itself, or none if there would be more than `limit` items.
pub fn Design.items(self, unfolding: Unfolding, limit: Size) -> List<Item>? {
  claim if result is some(items) {
    every item in items {
      is_right(item, @description.site, @description.figures.catalog)
    }
  }

  claim if result is some(items) {
    1 + items.sum(item => product(item.card.path)) == written_count(@description.site, Kind.all)
  }

  claim if result is some(items) { has_each_once(items, @site) }
  claim if result is some(items) {
    every item in items { is_path_in(@site, item.card.path) }
  }

  items_of(@site, @catalog(), unfolding, limit)
}

fn items_of(site: Piece, catalog: Catalog, unfolding: Unfolding, limit: Size) -> List<Item>? {
  proved require site.kind == :site
  claim if result is some(items) {
    every written: Entry {
      if stands_for(site, written) {
        every item in items { is_right(item, written, catalog) }
      }
    }
  }

  claim if result is some(items) {
    1 + items.sum(item => product(item.card.path)) == count_in(site, Kind.all)
  }

  claim if result is some(items) { has_each_once(items, site) }
  claim if result is some(items) {
    every item in items { is_path_in(site, item.card.path) }
  }

  cards = list_cards(site, unfolding, limit) catch _ { return none }
  proof sum_same(cards, card => count_on(card, Kind.all), card => product(card.path))
  items = check_cards(cards[1..], catalog)
  proof counts_as_its_cards(items, cards[1..])
  items
}

proof fn counts_as_its_cards(items: [Item], cards: [Card]) {
  require items.map(item => item.card) == cards
  claim every kind: Kind {
    items.sum(item => count_on(item.card, [kind])) == cards.sum(card => count_on(card, [kind]))
  }

  claim every address: List<Int> {
    items.count(item => names(item.card.path, address))
      == cards.count(card => names(card.path, address))
  }

  if items.size > 0 {
    counts_as_its_cards(items[..items.size - 1], cards[..cards.size - 1])
  }
}

// The items have as many of each kind of equipment as the site does, and no piece is on two.
spec fn has_each_once(items: [Item], site: Piece) -> Bool {
  (every kind: Kind {
    kind == :site or items.sum(item => count_on(item.card, [kind])) == count_in(site, [kind])
  }) and every address: List<Int> { items.count(item => names(item.card.path, address)) <= 1 }
}

// The item shows what's written at each of its tags, and is loaded by what's written there too.
// For a panel, that's the string whose tag its own begins with.
spec fn is_right(item: Item, written: Entry, catalog: Catalog) -> Bool {
  is_true_to(written, item.card.path, item.card.piece) and any circuit: Piece {
    is_true_to(written, circuit_path(item.card), circuit) and is_checked_on(item, circuit, catalog)
  }
}

pub fn Design.pieces_that_are(self, verdict: Verdict) -> Int {
  claim result
    == @folded.sum(item => if item.verdict == verdict { product(item.card.path) } else { 0 })

  @folded.sum(item => if item.verdict == verdict { item.card.copies() } else { 0 })
}

// The three totals come to all that was written, apart from the site itself.
pub proof fn totals_add_up(design: Design) {
  claim design.pieces_that_are(:overloaded)
      + design.pieces_that_are(:unchecked)
      + design.pieces_that_are(:within)
    == written_count(design.description.site, Kind.all) - 1
}

pub fn Design.lines_of(self, path: [Step]) -> List<Place> {
  lines = Set.of(@description.site.lines_at(path))
  lines.filter_map(line => @description.lines.get(line)).sorted_by(place => place.line)
}

// The lines that overloaded pieces come from, and the ratings that they exceed.
pub fn Design.overloaded_places(self) -> List<Place> {
  var places = Set<Place>()
  for item in @folded {
    if item.verdict != :overloaded { continue }
    for place in @lines_of(item.card.path) { places.add(place) }
    for check in item.checks {
      rating = @description.figures.places.get((model_of(item.card.piece), check.limit.rating))
      if check.verdict() == :overloaded and rating is some(place) { places.add(place) }
    }
  }

  places.map(place => place).sorted_by(place => (place.line, place.start))
}

// For each line that has any, its first overloaded item, or else its first unchecked one.
pub fn Design.worst_by_line(self) -> Map<Int, Item> {
  var worst = Map<Int, Item>()
  for verdict in [Verdict.overloaded, Verdict.unchecked] {
    for item in @folded {
      if item.verdict != verdict { continue }
      for line in @description.site.lines_at(item.card.path) {
        if not worst.has(line) { worst[line] = copy item }
      }
    }
  }

  worst
}
