// An exception changes some of the pieces that a repeat count made, and leaves the rest alone.
import ./kinds { Kind, can_hold }
import ./outline { Count, Entry, is_well_nested, numbered_in_order, part_numbered }
import ./tags { Step }

pub type Change = resize(count: Size, kind: Kind) | refit(model: Text)

pub data Exception { line: Size, target: List<Step>, change: Change }

pub type Misfit =
  | no_such_number(kind: Kind, number: Int, held_count: Int)
  | other_kind(named: Kind, number: Int, found: Kind)
  | holds_other_kind(holder: Kind, found: Kind)
  | cannot_hold(holder: Kind, counted: Kind)
  | nothing_to_copy
  | too_many_variants

// Singling pieces out copies their entries. `room` is how many more copies may be made, since a few
// lines could otherwise ask for millions.
pub fn Exception.apply(self, edit parent: Entry, edit room: Int) {
  // It changes the pieces that it names, just as it says, and no others.
  claim if succeeds {
    @turns(old parent, parent, 0) and parent.count == old parent.count
  }

  claim if succeeds and is_well_nested(old parent) { is_well_nested(parent) }

  @apply_from(0, edit parent, edit room)
}

fn Exception.apply_from(self, level: Size, edit entry: Entry, edit room: Int) fails Misfit {
  claim entry.kind == old entry.kind and entry.count == old entry.count
  claim if succeeds { @turns(old entry, entry, level) }
  claim if succeeds and is_well_nested(old entry) { is_well_nested(entry) }

  step = @target.get(level) else return @alter(edit entry)
  held_count = entry.held_count()
  if step.numbers.first_where(number => not (1 <= number <= held_count)) is some(number) {
    fail Misfit.no_such_number(step.kind, number, held_count)
  }

  var parts = List<Entry>()
  runs = runs_of(entry.parts, Set.of(step.numbers), edit room)
  spec all_runs = runs
  for done, run in take runs {
    invariant parts.sum(part => part.count) == all_runs[..done].sum(it => it.entry.count)
    invariant if is_well_nested(entry) {
      every part in parts { can_hold(entry.kind, part.kind) and is_well_nested(part) }
    }

    invariant every part in parts {
      any was in entry.parts { was.kind == part.kind }
    }

    invariant every number in 1..=parts.sum(part => part.count) {
      @turns_part(entry.parts, parts, number, level)
    }

    var part = run.entry
    if run.is_picked {
      if part.kind != step.kind { fail Misfit.other_kind(step.kind, run.first, part.kind) }
      @apply_from(level + 1, edit part, edit room)
    }

    parts.push(part)
  }

  entry.parts = parts
}

data Run { first: Int, is_picked: Bool, entry: Entry }

// Cuts the entries wherever their pieces go from being picked to not, or back.
fn runs_of(parts: [Entry], picked: Set<Int>, edit room: Int) -> List<Run> {
  claim if succeeds {
    result.sum(run => run.entry.count) == parts.sum(part => part.count)
  }

  claim if succeeds { are_runs_of(result, parts, picked) }

  var runs = List<Run>(), number = 0
  for done, part in parts {
    invariant number == parts[..done].sum(it => it.count)
    invariant number == runs.sum(run => run.entry.count) and are_runs_of(runs, parts, picked)

    for offset in 0..part.count {
      invariant number == parts[..done].sum(it => it.count) + offset
      invariant number == runs.sum(run => run.entry.count) and are_runs_of(runs, parts, picked)
      invariant offset == 0
        or (runs.last() is some(last)
          and last.first + last.entry.count == number + 1
          and last.is_picked == picked.has(number)
          and are_alike(last.entry, part))

      proof numbered_in_order(parts, done, number + 1)
      number += 1
      is_picked = picked.has(number)
      if offset > 0 and is_picked == picked.has(number - 1) {
        runs[runs.size - 1].entry.count += 1
        continue
      }

      if offset > 0 { room -= entries_in(part) }
      if room < 0 { fail Misfit.too_many_variants }
      runs.push(Run { first: number, is_picked, entry: Entry { ..copy part, count: 1 } })
    }
  }

  runs
}

fn entries_in(entry: Entry) -> Int { 1 + entry.parts.sum(entries_in) }

// What's altered takes the exception's line, which is where a fault in it will be marked.
fn Exception.alter(self, edit entry: Entry) {
  claim entry.kind == old entry.kind and entry.count == old entry.count
  claim if succeeds { @alters(old entry, entry) }
  claim if succeeds and is_well_nested(old entry) { is_well_nested(entry) }

  entry.line = @line
  match @change {
    :refit(model) => entry.model = model
    :resize(count, kind) => {
      if entry.parts.first_where(part => part.kind != kind) is some(other) {
        fail Misfit.holds_other_kind(entry.kind, other.kind)
      }

      if not can_hold(entry.kind, kind) { fail Misfit.cannot_hold(entry.kind, kind) }
      entry.parts = resized(entry.parts, count)

      // A panel's load is its string's, so that has been altered too.
      if kind == :panel {
        spec before = entry.parts
        for edit part in entry.parts { part.line = @line }
        proof lines_keep_numbers(before, entry.parts, @line)
      }
    }
  }
}

// Keeps the first `count` pieces, and repeats the last one if there are too few.
fn resized(parts: [Entry], count: Size) -> List<Entry> {
  claim if succeeds { result.sum(part => part.count) == count }
  claim if succeeds { is_resized(result, parts) }
  claim if succeeds {
    every part in result { is_cut_from(part, parts) }
  }

  var kept = List<Entry>(), left: Int = count
  for at, part in parts {
    invariant kept.sum(it => it.count) + left == count and left >= 0
    invariant left == 0 or count - left == parts[..at].sum(it => it.count)

    if left == 0 { break }
    taken = if at == parts.size - 1 { left } else { min(left, part.count) }
    prove every number in count - left + 1..=count - left + taken {
      part_or_last(parts, number) == part
    } by {
      numbered_in_order(parts, at, number)
    }

    kept.push(Entry { ..copy part, count: Count(taken) })
    left -= taken
  }

  if left > 0 { fail Misfit.nothing_to_copy }
  kept
}

// The rest of this file is only for the claims. They compare the pieces number by number, so it
// doesn't matter how those are cut into entries.

pub spec fn Exception.turns(self, before: Entry, after: Entry, level: Size) -> Bool {
  decreases (@target.size - level, 1)

  if level >= @target.size { return @alters(before, after) }
  held_count = before.parts.sum(part => part.count)
  (after.kind, after.model, after.line) == (before.kind, before.model, before.line)
    and after.parts.sum(part => part.count) == held_count
    and (every number in @target[level].numbers { 1 <= number <= held_count })
    and every number in 1..=held_count { @turns_part(before.parts, after.parts, number, level) }
}

spec fn Exception.turns_part(
  self,
  before: [Entry],
  after: [Entry],
  number: Int,
  level: Size,
) -> Bool {
  decreases (@target.size - level, 0)

  step = @target.get(level) else return false
  was = part_numbered(before, number) else return false
  now = part_numbered(after, number) else return false
  if step.numbers.has(number) {
    was.kind == step.kind and @turns(was, now, level + 1)
  } else {
    are_alike(was, now)
  }
}

spec fn Exception.alters(self, before: Entry, after: Entry) -> Bool {
  after.kind == before.kind and after.line == @line and match @change {
    :refit(model) => after.model == model and after.parts == before.parts
    :resize(count, kind) => after.model == before.model
      and can_hold(before.kind, kind)
      and (every part in before.parts { part.kind == kind })
      and after.parts.sum(part => part.count) == count
      and every number in 1..=count {
        part_or_last(before.parts, number) is some(was)
          and part_numbered(after.parts, number) is some(now)
          and was.kind == kind
          and are_alike(now, Entry { ..was, line: if kind == :panel { @line } else { was.line } })
      }
  }
}

// Whether two entries differ only in how many pieces they stand for.
spec fn are_alike(a: Entry, b: Entry) -> Bool { Entry { ..a, count: 1 } == Entry { ..b, count: 1 } }

spec fn is_cut_from(entry: Entry, parts: [Entry]) -> Bool {
  any part in parts { are_alike(part, entry) }
}

spec fn part_or_last(parts: [Entry], number: Int) -> Entry? {
  if number <= parts.sum(part => part.count) { part_numbered(parts, number) } else { parts.last() }
}

spec fn is_resized(kept: [Entry], parts: [Entry]) -> Bool {
  every number in 1..=kept.sum(part => part.count) {
    part_or_last(parts, number) is some(was)
      and part_numbered(kept, number) is some(now)
      and are_alike(was, now)
  }
}

spec fn are_runs_of(runs: [Run], parts: [Entry], picked: Set<Int>) -> Bool {
  every at, run in runs {
    run.first == 1 + runs[..at].sum(it => it.entry.count) and is_run_of(run, parts, picked)
  }
}

spec fn is_run_of(run: Run, parts: [Entry], picked: Set<Int>) -> Bool {
  is_cut_from(run.entry, parts) and every number: Int {
    if run.first <= number < run.first + run.entry.count {
      picked.has(number) == run.is_picked
        and part_numbered(parts, number) is some(part)
        and are_alike(part, run.entry)
    }
  }
}

proof fn lines_keep_numbers(before: [Entry], after: [Entry], line: Size) {
  require before.size == after.size
  require every at, part in before { after[at] == Entry { ..part, line } }
  claim after.sum(part => part.count) == before.sum(part => part.count)
  claim every number: Int {
    if part_numbered(before, number) is some(was) {
      part_numbered(after, number) == Entry { ..was, line }
    }
  }

  if before.size > 0 {
    lines_keep_numbers(before[..before.size - 1], after[..after.size - 1], line)
  }
}
