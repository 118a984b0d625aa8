// Lists a farm as cards, each of which stands for one piece or for several identical ones. The
// drawing and the schedule both show these, so the rules about folding and tags are proved here.
import ./folding { Group, Piece, count_in, stands_for }
import ./kinds { Kind }
import ./outline { Entry, part_numbered }
import ./short_tags { is_path_in }
import ./tags { Step, copies, product, tag_text }
import ./unfolding { Unfolding }

// `twins` has the numbers of the whole group that the card is from, even if that's unfolded.
pub data Card { path: List<Step>, twins: List<Int>, piece: Piece }

pub data TooManyCards {}

// An exception is written with these, even where short tags are shown.
pub fn Card.full_tags(self) -> Text { tag_text(@path) }

pub fn Card.copies(self) -> Int { copies(@path) }

pub fn Card.own_step(self) -> Step { @path.last() else Step { kind: :site, numbers: [1] } }

// How many pieces it stands for in each of its parents.
pub fn Card.side_by_side(self) -> Size { @own_step().numbers.size }

pub fn Card.has(self, address: [Int]) -> Bool {
  claim result == names(@path, address)

  if @path.size != address.size { return false }
  for level, step in @path {
    if not step.numbers.has(address[level]) { return false }
  }

  true
}

// The path of the whole group that it's from.
pub fn Card.group(self) -> List<Step> {
  var path = @path
  if path.pop() is some(step) { path.push(Step { kind: step.kind, numbers: @twins }) }
  path
}

// Returns the site's card and all the others, with each parent before what it holds.
pub fn list_cards(site: Piece, unfolding: Unfolding, limit: Size) -> List<Card> {
  claim if succeeds {
    result.first() is some(top) and top.path.is_empty() and top.piece == site
  }

  // However it's unfolded, the cards have as many panels as the site, and as many of all else.
  claim if succeeds {
    every kinds: List<Kind> {
      result.sum(card => count_on(card, kinds)) == count_in(site, kinds)
    }
  }

  // No piece is on two cards, so no tag is used twice.
  claim if succeeds {
    every address: List<Int> { result.count(card => names(card.path, address)) <= 1 }
  }

  // Every piece that a card names is, as it was written, just what the card shows.
  claim if succeeds {
    every written: Entry {
      if stands_for(site, written) {
        every card in result { is_true_to(written, card.path, card.piece) }
      }
    }
  }

  // Until something is unfolded, each group of identical pieces has one card for them all.
  claim if succeeds and unfolding == Unfolding.folded() { keeps_groups_whole(result) }

  // Short tags are unique only for paths such as these.
  claim if succeeds {
    every card in result { is_path_in(site, card.path) }
  }

  // The checks find a panel's string by this order.
  claim if succeeds { panels_follow_strings(result) }

  cards_from(Card { path: [], twins: [], piece: site }, unfolding, limit)
}

fn cards_from(top: Card, unfolding: Unfolding, limit: Size) -> List<Card> fails TooManyCards {
  claim if succeeds { result.first() == top and panels_follow_strings(result) }
  claim if succeeds and unfolding == Unfolding.folded() { keeps_groups_whole(result) }
  claim if succeeds and top.piece.kind == :panel { result.size == 1 }
  claim if succeeds {
    every card in result { is_within(top, card.path) }
  }

  claim if succeeds {
    every kinds: List<Kind> {
      result.sum(card => count_on(card, kinds)) == product(top.path) * count_in(top.piece, kinds)
    }
  }

  claim if succeeds {
    every address: List<Int> {
      result.count(card => names(card.path, address))
        <= (if leads_to(top.path, address) { 1 } else { 0 })
    }
  }

  claim if succeeds {
    every written: Entry {
      if is_true_to(written, top.path, top.piece) {
        every card in result { is_true_to(written, card.path, card.piece) }
      }
    }
  }

  branches = branches_of(top, unfolding)
  var cards: List<Card> = [top]
  for done, branch in branches {
    invariant if unfolding == Unfolding.folded() {
      (every branch in branches[..done] { has_card(cards, top.path, branch.numbers, branch.piece) })
        and every card in cards { card == top or has_its_groups(cards, card) }
    }

    invariant cards.first() == top and panels_follow_strings(cards)
    invariant every card in cards { is_within(top, card.path) }
    invariant if top.piece.kind == :string {
      cards.last() is some(last)
        and last.piece.kind is :string | :panel
        and circuit_path(last) == top.path
    }

    invariant every kinds: List<Kind> {
      cards.sum(card => count_on(card, kinds))
        == count_on(top, kinds)
          + product(top.path) * branches[..done].sum(it => count_under(it, kinds))
    }

    invariant every address: List<Int> {
      cards.count(card => names(card.path, address))
        <= times_reached(top.path, branches[..done], address)
    }

    invariant every written: Entry {
      if is_true_to(written, top.path, top.piece) {
        every card in cards { is_true_to(written, card.path, card.piece) }
      }
    }

    step = Step { kind: branch.piece.kind, numbers: branch.numbers }
    proof one_step_further(top.path, step)
    child = Card { path: copy top.path + [step], twins: branch.twins, piece: branch.piece }
    cards.append(cards_from(child, unfolding, limit))
    if cards.size > limit { fail TooManyCards {} }
  }

  prove every address: List<Int> { times_reached(top.path, branches, address) <= 1 } by {
    reached_at_most_once(top, branches, address)
  }

  cards
}

data Branch { numbers: List<Int>, twins: List<Int>, piece: Piece }

// Returns a branch for each folded group, and one for each piece of an unfolded group, in order.
fn branches_of(parent: Card, unfolding: Unfolding) -> List<Branch> {
  claim regroups(result, parent.piece.groups)
  claim if unfolding == Unfolding.folded() {
    every group in parent.piece.groups {
      any branch in result {
        branch.numbers == group.numbers and branch.piece == group.piece
      }
    }
  }

  var branches = List<Branch>()
  for group in parent.piece.groups {
    step = Step { kind: group.piece.kind, numbers: group.numbers }
    branches.append(split(group, unfolding.is_open(copy parent.path + [step])))
  }

  branches.sort_by(branch => branch.numbers.first() else 0)
  branches
}

fn split(group: Group, is_open: Bool) -> List<Branch> {
  proved require group.numbers.size > 0
  claim every kinds: List<Kind> {
    result.sum(it => count_under(it, kinds)) == group.numbers.size * count_in(group.piece, kinds)
  }

  claim every number: Int {
    result.sum(it => it.numbers.count_of(number)) == group.numbers.count_of(number)
  }

  claim every branch in result { is_part_of(branch, group) }

  whole = Branch { numbers: group.numbers, twins: group.numbers, piece: group.piece }
  if not is_open { return [whole] }

  var branches = List<Branch>()
  for number in group.numbers { branches.push(Branch { ..whole, numbers: [number] }) }
  branches
}

// The rest of this file is only for the claims. An address is a piece's number at each level.

pub spec fn count_on(card: Card, kinds: [Kind]) -> Int {
  if kinds.has(card.piece.kind) { product(card.path) } else { 0 }
}

spec fn count_under(branch: Branch, kinds: [Kind]) -> Int {
  branch.numbers.size * count_in(branch.piece, kinds)
}

// The path of what loads a card's pieces: a panel's string, and for anything else, itself.
pub spec fn circuit_path(card: Card) -> [Step] {
  if card.piece.kind == :panel { card.path[..max(card.path.size - 1, 0)] } else { card.path }
}

// A panel's card comes straight after its string's, or after that of another panel in its string.
pub spec fn panels_follow_strings(cards: [Card]) -> Bool {
  every at in 1..cards.size {
    if cards[at].piece.kind == :panel {
      cards[at - 1].piece.kind is :string | :panel
        and circuit_path(cards[at - 1]) == circuit_path(cards[at])
    }
  }
}

spec fn is_within(top: Card, path: [Step]) -> Bool {
  path.size >= top.path.size
    and path[..top.path.size] == top.path
    and is_path_in(top.piece, path[top.path.size..])
}

spec fn keeps_groups_whole(cards: [Card]) -> Bool {
  every card in cards { has_its_groups(cards, card) }
}

spec fn has_its_groups(cards: [Card], parent: Card) -> Bool {
  every group in parent.piece.groups { has_card(cards, parent.path, group.numbers, group.piece) }
}

spec fn has_card(cards: [Card], above: [Step], numbers: [Int], piece: Piece) -> Bool {
  any card in cards {
    card.piece == piece
      and card.path.last() is some(step)
      and card.path == above + [step]
      and step.numbers == numbers
  }
}

spec fn leads_to(path: [Step], address: [Int]) -> Bool {
  path.size <= address.size
    and every level in 0..path.size { path[level].numbers.has(address[level]) }
}

pub spec fn names(path: [Step], address: [Int]) -> Bool {
  path.size == address.size and leads_to(path, address)
}

spec fn written_at(site: Entry, address: [Int]) -> Entry? {
  number = address.last() else return site
  parent = try written_at(site, address[..address.size - 1])
  part_numbered(parent.parts, number)
}

pub spec fn is_true_to(site: Entry, path: [Step], piece: Piece) -> Bool {
  every address: List<Int> {
    if names(path, address) {
      written_at(site, address) is some(entry)
        and stands_for(piece, entry)
        and has_written_kinds(site, path, address)
    }
  }
}

// Each level of the path has the kind of the piece that's written there.
spec fn has_written_kinds(site: Entry, path: [Step], address: [Int]) -> Bool {
  step = path.last() else return true
  address.size > 0
    and written_at(site, address)?.kind == step.kind
    and has_written_kinds(site, path[..path.size - 1], address[..address.size - 1])
}

spec fn times_reached(path: [Step], branches: [Branch], address: [Int]) -> Int {
  if not leads_to(path, address) { return 0 }
  if address.size == path.size { return 1 }
  branches.sum(it => it.numbers.count_of(address[path.size]))
}

spec fn is_part_of(branch: Branch, group: Group) -> Bool {
  branch.piece == group.piece
    and branch.numbers.size > 0
    and every number in branch.numbers { group.numbers.has(number) }
}

spec fn regroups(branches: [Branch], groups: [Group]) -> Bool {
  (every kinds: List<Kind> {
    branches.sum(it => count_under(it, kinds))
      == groups.sum(group => group.numbers.size * count_in(group.piece, kinds))
  })
    and every number: Int {
      branches.sum(it => it.numbers.count_of(number))
        == groups.sum(group => group.numbers.count_of(number))
    }
    and every branch in branches {
      any group in groups { is_part_of(branch, group) }
    }
}

proof fn one_step_further(path: [Step], step: Step) {
  claim product(path + [step]) == product(path) * step.numbers.size
  claim every address: List<Int> {
    leads_to(path + [step], address)
      == (leads_to(path, address)
        and address.size > path.size
        and step.numbers.has(address[path.size]))
  }
}

proof fn reached_at_most_once(top: Card, branches: [Branch], address: [Int]) {
  require regroups(branches, top.piece.groups)
  claim times_reached(top.path, branches, address) <= 1

  if address.size > top.path.size {
    numbered_at_most_once(top.piece, branches, address[top.path.size])
  }
}

proof fn numbered_at_most_once(piece: Piece, branches: [Branch], number: Int) {
  require regroups(branches, piece.groups)
  claim branches.sum(it => it.numbers.count_of(number)) <= 1
}
