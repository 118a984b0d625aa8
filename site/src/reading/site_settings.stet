// What the site's lines give that isn't a figure: its name, and "short tags".
import unicode
import ../electrical/figures { Figure, has_figure }
import ./phrases { Phrase }

pub data SiteSettings { name: Text = "", has_short_tags: Bool = false }

// A later name replaces an earlier one, and a line with none leaves it alone.
pub fn SiteSettings.read_name(edit self, name: Phrase, has_colon: Bool) {
  // A missing margin counts as 0%, so one that was taken for part of a name could hide an overload.
  strays = stray_figures(name.text)
  if strays.has(:margin) or name.text.has('%') {
    fail name.mistake(
      "Figures go after the colon, as in “site Fen: margin 25 %”. A site's name can't have a %, or “margin” and then a number."
    )
  }

  if not strays.is_empty() and not has_colon {
    fail name.mistake("Put a colon between the site's name and its figures.")
  }

  if not name.text.is_empty() { @name = name.text }
}

// The site's figures whose word is in a name, with a number after it.
fn stray_figures(name: Str) -> List<Figure> {
  words = words_in(name.lower_ascii())
  var strays = List<Figure>()
  for figure in Figure.all.filter(it => has_figure(:site, it)) {
    for at, word in words {
      rest = word.strip_prefix(figure.word) else continue

      // Only a margin counts if its number is in the same word. So Hot100 is a name.
      if not rest.is_empty() and figure != :margin { continue }
      next = if rest.is_empty() { words.get(at + 1) else "" } else { rest }
      if next.bytes.first() is some('0'..='9') { strays.push(figure) }
    }
  }

  strays
}

fn words_in(name: Str) -> List<Str> {
  unicode
    .split_where(name, char => not unicode.is_word_char(char))
    .filter(word => not word.is_empty())
}

pub fn asks_for_short_tags(phrase: Phrase) -> Bool {
  (first, rest) = phrase.first_word()
  first.says("short") and rest.says("tags")
}
