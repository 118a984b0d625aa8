// The words for each kind of piece, such as "box", "Boxes" and "junction box".
import ../farm/kinds { Kind }
import ./phrases { Phrase }

// Returns the kind that a phrase begins with, and what's after it.
pub fn leading_kind(phrase: Phrase) -> (Kind, Phrase)? {
  (first, rest) = phrase.first_word()
  if first.says("junction") {
    (second, after) = rest.first_word()
    if is_word_for(second, :box) { return (:box, after) }
  }

  (try Kind.all.first_where(kind => is_word_for(first, kind)), rest)
}

pub fn kind_named(phrase: Phrase) -> Kind? {
  (kind, rest) = try leading_kind(phrase)
  if rest.text.is_empty() { kind } else { none }
}

fn is_word_for(word: Phrase, kind: Kind) -> Bool { word.says(kind.name) or word.says(kind.plural) }
