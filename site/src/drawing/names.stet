// How a model's name is drawn, and the room that it needs.
import unicode

const most_letters = 20

pub fn drawn_name(model: Str) -> Text {
  if unicode.grapheme_count(model) <= most_letters { return model }
  "{unicode.first_graphemes(model, most_letters - 1)}…"
}

pub fn name_width(model: Str) -> Int {
  var width = 0
  for letter in unicode.graphemes(drawn_name(model)) { width += widest(letter[0]) }
  width
}

// The most that a letter takes at 11px, by its first byte. Nothing is measured, since a downloaded
// drawing may be shown in another font.
fn widest(letter: u8) -> Int {
  match letter {
    'M' | 'W' | 'm' | 'w' | '@' | '%' => 11
    'a'..='z' | '0'..='9' | '-' | '.' | '/' => 7
    'A'..='Z' => 9
    0..=127 => 10
    else => 14
  }
}
