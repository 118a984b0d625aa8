// A card, with the outcome of its checks.
import ../electrical/cautions { Caution, cautions_of }
import ../electrical/checks { Check, Verdict, checks_of, is_rated, verdict_of }
import ../electrical/figures { Catalog, Model }
import ../electrical/laws { are_checks_of }
import ../electrical/loads { model_of }
import ../farm/cards { Card, circuit_path, panels_follow_strings }
import ../farm/folding { Piece }
import ../farm/tags { product }

pub data Item { card: Card, checks: List<Check>, verdict: Verdict, cautions: List<Caution> }

// `cards` are in the order that `list_cards` gives, so a panel's string is the latest one before
// it.
pub fn check_cards(cards: [Card], catalog: Catalog) -> List<Item> {
  proved require cards.first()?.piece.kind != :panel and panels_follow_strings(cards)

  // Each item is checked as its own model, on its own circuit.
  claim every item in result {
    any circuit in cards {
      circuit.path == circuit_path(item.card) and is_checked_on(item, circuit.piece, catalog)
    }
  }

  claim result.map(item => item.card) == cards
  claim result.sum(item => product(item.card.path)) == cards.sum(card => product(card.path))
  claim every item in result {
    item.verdict == :unchecked or is_rated(model_of(item.card.piece), catalog)
  }

  var items = List<Item>(), circuit = 0
  for at, card in cards {
    invariant at == 0
      or (0 <= circuit < at
        and cards[circuit].path == circuit_path(cards[at - 1])
        and (if cards[at - 1].piece.kind is :string | :panel {
          cards[circuit].piece.kind == :string
        }))

    if card.piece.kind != :panel { circuit = at }
    checks = checks_of(model_of(card.piece), cards[circuit].piece, catalog)
    verdict = verdict_of(checks)
    items.push(Item {
      card: copy card,
      checks,
      verdict,
      cautions: cautions_of(card.piece, catalog),
    })
  }

  items
}

// Whether its checks and its verdict are those of its own model, when `circuit` loads it.
pub spec fn is_checked_on(item: Item, circuit: Piece, catalog: Catalog) -> Bool {
  piece = item.card.piece
  (if piece.kind == :panel { circuit.kind == :string } else { circuit == piece })
    and are_checks_of(item.checks, Model { kind: piece.kind, name: piece.model }, circuit, catalog)
    and item.verdict == verdict_of(item.checks)
}
