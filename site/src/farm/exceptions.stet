// An exception changes some of the pieces that a repeat count made, and leaves the rest alone.
import ./kinds { Kind }
import ./outline { Count, Entry }
import ./tags { Step }

pub type Change = resize(count: Size, kind: Kind) | refit(model: Text)

pub data Exception { line: Size, target: List<Step>, change: Change }

pub type Misfit =
  | no_such_number(kind: Kind, number: Int, inputs: Int)
  | other_kind(named: Kind, number: Int, found: Kind)
  | holds_other_kind(holder: Kind, found: Kind)
  | nothing_to_copy
  | too_many_variants

// Singling pieces out copies their entries. `room` is how many more copies may be made, since a few
// lines could otherwise ask for millions.
pub fn Exception.apply(self, edit parent: Entry, edit room: Int) {
  @apply_from(0, edit parent, edit room)
}

fn Exception.apply_from(self, level: Size, edit entry: Entry, edit room: Int) fails Misfit {
  step = @target.get(level) else return @alter(edit entry)
  inputs = entry.inputs()
  if step.numbers.first_where(number => not (1 <= number <= inputs)) is some(number) {
    fail Misfit.no_such_number(step.kind, number, inputs)
  }

  var parts = List<Entry>()
  for run in take runs_of(entry.parts, Set.of(step.numbers), edit room) {
    var part = run.entry
    if run.is_picked {
      if part.kind != step.kind { fail Misfit.other_kind(step.kind, run.first, part.kind) }
      @apply_from(level + 1, edit part, edit room)
    }

    parts.push(part)
  }

  entry.parts = parts
}

data Run { first: Int, is_picked: Bool, entry: Entry }

// Cuts the entries wherever their pieces go from being picked to not, or back.
fn runs_of(parts: [Entry], picked: Set<Int>, edit room: Int) -> List<Run> {
  var runs = List<Run>(), number = 0
  for part in parts {
    for offset in 0..part.count {
      number += 1
      is_picked = picked.has(number)
      if offset > 0 and is_picked == picked.has(number - 1) {
        runs[runs.size - 1].entry.count += 1
        continue
      }

      if offset > 0 { room -= entries_in(part) }
      if room < 0 { fail Misfit.too_many_variants }
      runs.push(Run { first: number, is_picked, entry: Entry { ..copy part, count: 1 } })
    }
  }

  runs
}

fn entries_in(entry: Entry) -> Int { 1 + entry.parts.sum(entries_in) }

// What's altered takes the exception's line, which is where a fault in it will be marked.
fn Exception.alter(self, edit entry: Entry) {
  entry.line = @line
  match @change {
    :refit(model) => entry.model = model
    :resize(count, kind) => {
      if entry.parts.first_where(part => part.kind != kind) is some(other) {
        fail Misfit.holds_other_kind(entry.kind, other.kind)
      }

      entry.parts = resized(entry.parts, count)

      // A panel's load is its string's, so that has been altered too.
      if kind == :panel {
        for edit part in entry.parts { part.line = @line }
      }
    }
  }
}

// Keeps the first `count` pieces, and repeats the last one if there are too few.
fn resized(parts: [Entry], count: Size) -> List<Entry> {
  claim if succeeds { result.sum(part => part.count) == count }

  var kept = List<Entry>(), left: Int = count
  for at, part in parts {
    invariant kept.sum(it => it.count) + left == count and left >= 0

    if left == 0 { break }
    taken = if at == parts.size - 1 { left } else { min(left, part.count) }
    kept.push(Entry { ..copy part, count: Count(taken) })
    left -= taken
  }

  if left > 0 { fail Misfit.nothing_to_copy }
  kept
}
