// Reads one line of the layout, such as "16 x string PV6 of 26 x Aurora550", or an exception.
import ../farm/exceptions { Change, Exception }
import ../farm/kinds { Kind }
import ../farm/outline { Count, Entry, max_count }
import ../farm/tags { Step }
import ./kind_words { kind_named, leading_kind }
import ./model_names { ModelNames }
import ./phrases { Phrase }

// Returns what's before the word "of", and what's after it.
pub fn cut_at_of(line: Phrase) -> (Phrase, Phrase?) {
  at = line.text.lower_ascii().bytes.find_bytes(" of ") else return (line, none)
  (line.part(0, at), line.part(at + 4, line.text.size))
}

pub fn read_piece(phrase: Phrase, names: ModelNames) -> Entry {
  (number, rest) = leading_count(phrase)
  count = Count.of(number else 1)
    else fail phrase.mistake("A count goes from 1 to {max_count.with_commas()}.")
  (kind, name) = kind_and_name(rest, names) else fail phrase.mistake(
    "Give a whole count, and then transformer, inverter, mppt, box, string, panel or a known model."
  )

  // Otherwise "4x16 strings" would be four, of a model that's called x16.
  touches_count = phrase.start < name.start < phrase.first_word().0.place().end
  if touches_count and names.kind_of(name.text) is none {
    fail phrase.mistake("Give one whole count, with a space after it.")
  }

  Entry { line: phrase.line, count, kind, model: names.used_name(name, kind) }
}

// Takes "16", "16x", "16 x" or "16 ×" from the start.
fn leading_count(phrase: Phrase) -> (Int?, Phrase) {
  (digits, rest) =
    phrase.split_at(phrase.text.bytes.find_where(byte => not byte.is_digit()) else phrase.text.size)
  if digits.text.is_empty() { return (none, rest) }

  number = digits.text.to_int() else Int.max_value()
  (sign, after_sign) = rest.first_word()
  (number, if sign.says("x") or sign.says("×") { after_sign } else { rest })
}

// Accepts "panel Aurora", "Aurora panels", "panels" and "Aurora".
fn kind_and_name(phrase: Phrase, names: ModelNames) -> (Kind, Phrase)? {
  if leading_kind(phrase) is some(found) { return found }
  (first, rest) = phrase.first_word()
  if kind_named(rest) is some(kind) and first.starts_with_letter() { return (kind, first) }
  if names.kind_of(phrase.text) is some(kind) { return (kind, first) }

  // This name will be refused, with the model that was meant.
  (try names.in_any_capitals(phrase.text).first()?.kind, first)
}

// Reads a line such as "except INV2.JB3.S16: 24 panels" or "except JB1-2,5: use JB24".
pub fn read_exception(line: Phrase, names: ModelNames) -> Exception {
  (tag, some(change)) = line.first_word().1.cut(':') else fail line.mistake(
    "An exception has a tag, a colon and a change, as in “except JB3.S16: 24 panels”."
  )

  var target = List<Step>()
  for text in tag.text.split('.') {
    target.push(
      read_step(text.trim())
        else fail tag.mistake("A tag looks like INV2.JB3.S16, or JB1-2,5 for several.")
    )
  }

  Exception {
    line: line.line,
    change: read_change(change, target[target.size - 1].kind, names),
    target,
  }
}

fn read_step(text: Str) -> Step? {
  digits_at = try text.bytes.find_where(byte => byte.is_digit())
  kind = try Kind.all.first_where(
    it => it != :site and it.prefix.equals_no_case_ascii(text[..digits_at])
  )

  var numbers = List<Int>()
  ranges = text[digits_at..].replace("–", "-")
  for range in ranges.split(',') {
    (from, to) = range.cut('-')
    first = try Count.of(try from.trim().to_int())
    last = try Count.of(try (to else from).trim().to_int())
    if last < first { return none }
    for number in first..=last { numbers.push(number) }
  }

  Step { kind, numbers }
}

fn read_change(phrase: Phrase, changed: Kind, names: ModelNames) -> Change {
  (first, name) = phrase.first_word()
  if first.says("use") and not name.text.is_empty() {
    return :refit(names.used_name(name, changed))
  }

  (number, rest) = leading_count(phrase)
  if number is some(count) and 0 <= count <= max_count and kind_named(rest) is some(kind) {
    return :resize(count, kind)
  }

  fail phrase.mistake(
    "After the colon, give a new count such as “24 panels”, or a model such as “use JB24”."
  )
}
