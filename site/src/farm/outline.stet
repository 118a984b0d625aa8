// The farm as it was written, with a repeat count on each line.
import ./kinds { Kind }
import ./tags { Step }

pub const max_count = 9999

pub type Count = Int where 1 <= it <= max_count

// `count` pieces side by side, each of which holds all of `parts`. `model` may be empty.
pub data Entry { line: Size, count: Count, kind: Kind, model: Text, parts: List<Entry> = [] }

// How many pieces are connected straight to one of these.
pub fn Entry.inputs(self) -> Int { @parts.sum(part => part.count) }

// The pieces in a parent are numbered from 1, in the order that they were written.
pub spec fn part_numbered(parts: [Entry], number: Int) -> Entry? {
  last = try parts.last()
  earlier = parts[..parts.size - 1]
  before = earlier.sum(part => part.count)
  if before < number <= before + last.count { last } else { part_numbered(earlier, number) }
}

// How many pieces of some kinds there are in one of these, by multiplying out what was written.
pub spec fn written_count(entry: Entry, kinds: [Kind]) -> Int {
  (if kinds.has(entry.kind) { 1 } else { 0 })
    + entry.parts.sum(part => part.count * written_count(part, kinds))
}

// The lines that the pieces at the end of a path were written on.
pub fn Entry.lines_at(self, path: [Step]) -> List<Int> {
  step = path.first() else return [@line]
  var lines = List<Int>(), before = 0
  for part in @parts {
    if step.numbers.any(number => before < number <= before + part.count) {
      lines.append(part.lines_at(path[1..]))
    }

    before += part.count
  }

  lines
}
