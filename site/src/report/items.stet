// A card, with the outcome of its checks.
import ../electrical/cautions { Caution, cautions_of }
import ../electrical/checks { Check, Verdict, checks_of, is_rated, verdict_of }
import ../electrical/figures { Catalog }
import ../electrical/loads { model_of }
import ../farm/cards { Card }
import ../farm/tags { product }

pub data Item { card: Card, checks: List<Check>, verdict: Verdict, cautions: List<Caution> }

// `cards` are in the order that `list_cards` gives, so a panel's string is the latest one before
// it.
pub fn check_cards(cards: [Card], catalog: Catalog) -> List<Item> {
  claim result.map(item => item.card) == cards
  claim result.sum(item => product(item.card.path)) == cards.sum(card => product(card.path))
  claim every item in result { item.verdict == verdict_of(item.checks) }
  claim every item in result {
    item.verdict == :unchecked or is_rated(model_of(item.card.piece), catalog)
  }

  var items = List<Item>(), circuit = 0
  for at, card in cards {
    if card.piece.kind != :panel { circuit = at }
    checks = checks_of(model_of(card.piece), cards[circuit].piece, catalog)
    verdict = verdict_of(checks)
    items.push(Item {
      card: copy card,
      checks,
      verdict,
      cautions: cautions_of(card.piece, catalog),
    })
  }

  items
}
