// A piece's tag is the path to it from the site, as in INV2.JB3.S16.
import ./kinds { Kind }

part proofs/tags

// One level of a path. With several numbers, as in JB1–6, it names several pieces.
pub data Step { kind: Kind, numbers: List<Int> }

pub fn Step.text(self) -> Text {
  claim not result.has('.')
  claim every kind: Kind {
    every number: Int {
      step_names(result, kind, number) == (kind == @kind and @numbers.has(number))
    }
  }

  if @numbers is [only] { return "{@kind.prefix}{only}" }
  "{@kind.prefix}{ranges_text(@numbers)}"
}

fn ranges_text(numbers: [Int]) -> Text {
  claim every number: Int { ranges_name(result, number) == numbers.has(number) }
  claim every byte in result.bytes { byte is not 'A'..='Z' | '.' }

  var text = ""

  // The latest range began with `first`, and `earlier` is the text before it.
  spec var earlier: [u8] = []
  spec var first = 0
  for at, number in numbers {
    invariant at > 0 or text == ""
    invariant if 0 < at < numbers.size and numbers[at] == numbers[at - 1] + 1 {
      text == earlier + signed_decimal(first)
        and (earlier.last() else ',') == ','
        and Int.min_value() <= first <= numbers[at - 1]
        and every it: Int {
          numbers[..at].has(it) == (ranges_name(earlier, it) or first <= it <= numbers[at - 1])
        }
    } else {
      every it: Int { numbers[..at].has(it) == ranges_name(text, it) }
    }

    starts_range = at == 0 or numbers[at - 1] != number - 1
    if starts_range {
      spec earlier = if at == 0 { [] } else { text.bytes + [','] }
      spec first = number
      proof one_more_range(earlier, first, number)
      text.add(if at == 0 { "{number}" } else { ",{number}" })
    } else if numbers.get(at + 1) != number + 1 {
      proof one_more_range(earlier, first, number)
      text.add("–{number}")
    }
  }

  text
}

pub fn tag_text(path: [Step]) -> Text {
  // A folded tag, such as JB1–3,5.S2, names each of its own pieces and no other.
  claim path.is_empty() or every piece: List<(Kind, Int)> {
    tag_names(result, piece)
      == (piece.size == path.size and every level, step in path {
        step.kind == piece[level].0 and step.numbers.has(piece[level].1)
      })
  }

  first = path.first() else return ""
  if path.size == 1 { first.text() } else { "{first.text()}.{tag_text(path[1..])}" }
}

pub fn first_piece(path: [Step]) -> List<Step> {
  path.map(step => Step { kind: step.kind, numbers: step.numbers[..1] })
}

// The number at each level of the first piece that a path names.
pub fn first_address(path: [Step]) -> List<Int> { path.filter_map(step => step.numbers.first()) }

// How many pieces a path names.
pub fn copies(path: [Step]) -> Int {
  claim result == product(path)

  last = path.last() else return 1
  copies(path[..path.size - 1]) * last.numbers.size
}

pub spec fn product(path: [Step]) -> Int {
  last = path.last() else return 1
  product(path[..path.size - 1]) * last.numbers.size
}

// Whether a reader would take a tag to name a piece, which has a kind and a number at each level.
spec fn tag_names(tag: [u8], piece: [(Kind, Int)]) -> Bool {
  (kind, number) = piece.first() else return false
  (step, beneath) = tag.cut('.')
  step_names(step, kind, number) and match beneath {
    some(rest) => tag_names(rest, piece[1..])
    none => piece.size == 1
  }
}

spec fn step_names(step: [u8], kind: Kind, number: Int) -> Bool {
  letters = step.find_where(byte => byte is not 'A'..='Z') else step.size
  step[..letters] == kind.prefix and ranges_name(step[letters..], number)
}

spec fn ranges_name(ranges: [u8], number: Int) -> Bool {
  any range in ranges.parts(',') { range_names(range, number) }
}

spec fn range_names(range: [u8], number: Int) -> Bool {
  dash =
    range.find_where(byte => byte is not '0'..='9' | '-') else return parsed_int(range) == number
  appears_at(range, "–", dash)
    and parsed_int(range[..dash]) is some(first)
    and parsed_int(range[dash + "–".size..]) is some(last)
    and first <= number <= last
}

pub spec fn names_one_piece(path: [Step]) -> Bool {
  path.size > 0 and every step in path { step.numbers.size == 1 }
}

// Two pieces in different places never have tags that read the same.
pub proof fn tags_are_unique(a: [Step], b: [Step]) {
  require names_one_piece(a) and names_one_piece(b) and tag_text(a) == tag_text(b)
  claim a == b

  // What comes before the dot settles the first step, and the rest follows by induction.
  steps_are_unique(a[0], b[0])
  if a.size > 1 { tags_are_unique(a[1..], b[1..]) }
}

proof fn steps_are_unique(a: Step, b: Step) {
  require a.numbers.size == 1 and b.numbers.size == 1 and a.text() == b.text()
  claim a == b
}

expect tag_text([Step { kind: :inverter, numbers: [12] }, Step { kind: :box, numbers: [3] }])
  == "INV12.JB3"

expect Step { kind: :string, numbers: [1, 2, 3, 5, 7, 8] }.text() == "S1–3,5,7–8"

expect copies([Step { kind: :box, numbers: [1, 4] }, Step { kind: :string, numbers: [2, 3, 9] }])
  == 6
