// Pieces of a description that remember where they were, so that they can be marked there.

// Lines count from 1. `start` and `end` are offsets in the line's bytes.
pub data Place { line: Size, start: Size, end: Size }

// Where it starts and ends in the bytes of the whole text.
pub fn Place.offsets_in(self, text: Str) -> (Int, Int) {
  // A byte order mark isn't part of the first line, since `lines` drops it.
  body = text.trim_prefix("\u{feff}")
  line_start =
    text.size - body.size + body.split('\n').list()[..@line - 1].sum(line => line.size + 1)
  (line_start + @start, line_start + @end)
}

pub data Mistake { place: Place, message: Text }

// A part of a line, with no spaces at its ends.
pub data Phrase { text: Text, line: Size, start: Size = 0 }

pub fn Phrase.place(self) -> Place {
  Place { line: @line, start: @start, end: @start + @text.size }
}

pub fn Phrase.mistake(self, message: Str) -> Mistake { Mistake { place: @place(), message } }

pub fn Phrase.says(self, word: Str) -> Bool { @text.equals_no_case_ascii(word) }

pub fn Phrase.starts_with_letter(self) -> Bool {
  @text.bytes.first() is some('a'..='z' | 'A'..='Z')
}

pub fn Phrase.part(self, from: Size, to: Size) -> Phrase {
  spaced = @text[from..to]
  skipped = spaced.size - spaced.trim_start().size
  Phrase { text: spaced.trim(), line: @line, start: @start + from + skipped }
}

pub fn Phrase.split_at(self, at: Size) -> (Phrase, Phrase) { (@part(0, at), @part(at, @text.size)) }

pub fn Phrase.cut(self, separator: u8) -> (Phrase, Phrase?) {
  at = @text.bytes.find(separator) else return (self, none)
  (@part(0, at), @part(at + 1, @text.size))
}

// Returns the first word and the rest, either of which may be empty.
pub fn Phrase.first_word(self) -> (Phrase, Phrase) {
  @split_at(@text.bytes.find_where(byte => byte.is_space()) else @text.size)
}

// The parts between commas, without any that are empty.
pub fn Phrase.items(self) -> List<Phrase> {
  var items = List<Phrase>(), from = 0
  for item in @text.split(',') {
    if not item.is_blank() { items.push(@part(from, from + item.size)) }
    from += item.size + 1
  }

  items
}

test "each item knows where it was" {
  items = Phrase { text: "a b,  c ,,", line: 2, start: 10 }.items()
  expect items
    == [Phrase { text: "a b", line: 2, start: 10 }, Phrase { text: "c", line: 2, start: 16 }]
}
