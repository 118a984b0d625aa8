// A piece's tag is the path to it from the site, as in INV2.JB3.S16.
import ./kinds { Kind }

// One level of a path. With several numbers, as in JB1–6, it names several pieces.
pub data Step { kind: Kind, numbers: List<Int> }

pub fn Step.text(self) -> Text {
  if @numbers is [only] { return "{@kind.prefix}{only}" }
  "{@kind.prefix}{ranges_text(@numbers)}"
}

fn ranges_text(numbers: [Int]) -> Text {
  var text = ""
  for at, number in numbers {
    starts_range = at == 0 or numbers[at - 1] != number - 1
    if starts_range {
      text.add(if at == 0 { "{number}" } else { ",{number}" })
    } else if numbers.get(at + 1) != number + 1 {
      text.add("–{number}")
    }
  }

  text
}

pub fn tag_text(path: [Step]) -> Text {
  first = path.first() else return ""
  if path.size == 1 { first.text() } else { "{first.text()}.{tag_text(path[1..])}" }
}

pub fn first_piece(path: [Step]) -> List<Step> {
  path.map(step => Step { kind: step.kind, numbers: step.numbers[..1] })
}

// The number at each level of the first piece that a path names.
pub fn first_address(path: [Step]) -> List<Int> { path.filter_map(step => step.numbers.first()) }

// How many pieces a path names.
pub fn copies(path: [Step]) -> Int {
  claim result == product(path)

  last = path.last() else return 1
  copies(path[..path.size - 1]) * last.numbers.size
}

pub spec fn product(path: [Step]) -> Int {
  last = path.last() else return 1
  product(path[..path.size - 1]) * last.numbers.size
}

spec fn names_one_piece(path: [Step]) -> Bool {
  path.size > 0 and every step in path { step.numbers.size == 1 }
}

// Two pieces in different places never have tags that read the same.
pub proof fn tags_are_unique(a: [Step], b: [Step]) {
  require names_one_piece(a) and names_one_piece(b) and tag_text(a) == tag_text(b)
  claim a == b

  splits_at_its_first_dot(a)
  splits_at_its_first_dot(b)

  // What comes before the dot settles the first step, and the rest follows by induction.
  steps_are_unique(a[0], b[0])
  if a.size > 1 { tags_are_unique(a[1..], b[1..]) }
}

proof fn splits_at_its_first_dot(path: [Step]) {
  require names_one_piece(path)
  claim tag_text(path).cut('.').0 == path[0].text()
  claim if path.size == 1 {
    tag_text(path).cut('.').1 is none
  } else {
    tag_text(path).cut('.').1 is some(rest) and rest == tag_text(path[1..])
  }
}

proof fn steps_are_unique(a: Step, b: Step) {
  require a.numbers.size == 1 and b.numbers.size == 1 and a.text() == b.text()
  claim a == b
}

expect tag_text([Step { kind: :inverter, numbers: [12] }, Step { kind: :box, numbers: [3] }])
  == "INV12.JB3"

expect Step { kind: :string, numbers: [1, 2, 3, 5, 7, 8] }.text() == "S1–3,5,7–8"

expect copies([Step { kind: :box, numbers: [1, 4] }, Step { kind: :string, numbers: [2, 3, 9] }])
  == 6
