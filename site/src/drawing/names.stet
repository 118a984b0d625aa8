// How a model's name is drawn, and the room that it needs.
import unicode
import ../report/items { Item }
import ./stamps { stamps_of, width_of }

const most_letters = 20

// What's free beside any symbol, in a column of the usual width.
const usual_room = 94

pub fn drawn_name(model: Str) -> Text {
  if unicode.grapheme_count(model) <= most_letters { return model }
  "{unicode.first_graphemes(model, most_letters - 1)}…"
}

// How much wider than usual an item is, for the sake of its name or its stamps.
pub fn extra_width(item: Item) -> Int {
  var width = 0
  for letter in unicode.graphemes(drawn_name(item.card.piece.model)) { width += widest(letter[0]) }
  max(max(width, width_of(stamps_of(item))) - usual_room, 0)
}

// The most that a letter takes at 11px, by its first byte. Nothing is measured, since a downloaded
// drawing may be shown in another font.
fn widest(letter: u8) -> Int {
  match letter {
    'M' | 'W' | 'm' | 'w' | '@' | '%' => 11
    'a'..='z' | '0'..='9' | '-' | '.' | '/' => 7
    'A'..='Z' => 9
    0..=127 => 10
    else => 14
  }
}
