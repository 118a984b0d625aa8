// The farm as it was written, with a repeat count on each line.
import ./kinds { Kind, can_hold }
import ./tags { Step }

pub const max_count = 9999

pub type Count = Int where 1 <= it <= max_count

// `count` pieces side by side, each of which holds all of `parts`. `model` may be empty.
pub data Entry { line: Size, count: Count, kind: Kind, model: Text, parts: List<Entry> = [] }

// How many pieces are connected straight to one of these.
pub fn Entry.held_count(self) -> Int { @parts.sum(part => part.count) }

pub spec fn is_well_nested(entry: Entry) -> Bool {
  (every part in entry.parts { can_hold(entry.kind, part.kind) and is_well_nested(part) })
    and has_mppts_alone(entry.parts)
}

// An inverter that has an MPPT holds only MPPTs.
spec fn has_mppts_alone(parts: [Entry]) -> Bool {
  (every part in parts { part.kind == :mppt }) or every part in parts { part.kind != :mppt }
}

// The pieces in a parent are numbered from 1, in the order that they were written.
pub spec fn part_numbered(parts: [Entry], number: Int) -> Entry? {
  claim (result is not none) == (1 <= number <= parts.sum(part => part.count))
  claim if result is some(part) { parts.has(part) }

  last = try parts.last()
  earlier = parts[..parts.size - 1]
  before = earlier.sum(part => part.count)
  if before < number <= before + last.count { last } else { part_numbered(earlier, number) }
}

pub proof fn numbered_in_order(parts: [Entry], at: Int, number: Int) {
  require 0 <= at < parts.size
  claim if 0 < number - parts[..at].sum(part => part.count) <= parts[at].count {
    part_numbered(parts, number) == parts[at]
  }

  if at < parts.size - 1 { numbered_in_order(parts[..parts.size - 1], at, number) }
}

// How many pieces of some kinds there are in one of these, by multiplying out what was written.
pub spec fn written_count(entry: Entry, kinds: [Kind]) -> Int {
  (if kinds.has(entry.kind) { 1 } else { 0 })
    + entry.parts.sum(part => part.count * written_count(part, kinds))
}

// The lines that the pieces at the end of a path were written on.
pub fn Entry.lines_at(self, path: [Step]) -> List<Int> {
  step = path.first() else return [@line]
  var lines = List<Int>(), before = 0
  for part in @parts {
    if step.numbers.any(number => before < number <= before + part.count) {
      lines.append(part.lines_at(path[1..]))
    }

    before += part.count
  }

  lines
}
