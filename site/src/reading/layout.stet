// Puts the layout's lines together into an outline, and applies their exceptions.
import ../farm/exceptions { Exception, Misfit }
import ../farm/kinds { Kind, can_hold }
import ../farm/outline { Entry, is_well_nested, max_count }
import ./blocks { Block, deepest, is_exception }
import ./figure_lines { gives_figures }
import ./model_names { ModelNames }
import ./phrases { Mistake, Phrase }
import ./pieces { cut_at_of, read_exception, read_piece }

// With this many pieces, each at its largest figure, a sum still fits in an Int.
const most_pieces = 20_000_000
const most_copied_entries = 50_000

data Waiting { exception: Exception, line: Phrase }

pub fn read_layout(blocks: [Block], names: ModelNames) -> Entry {
  // Panels are only ever in strings, which the checks rely on to find a panel's string. MPPTs are
  // only ever in inverters, with nothing else beside them.
  claim if succeeds { result.kind == :site and is_well_nested(result) }

  var site = Entry { line: 0, count: 1, kind: :site, model: "" }, room = most_copied_entries
  if fill(edit site, blocks, names, [], edit room).first() is some(stray) {
    start = site.parts.first().map(part => "{part.kind.prefix}1") else "T1"
    fail stray.line.mistake(
      "Begin this tag at the top, as in {start}, or indent the line under what it's in."
    )
  }

  site
}

// An exception belongs to the nearest line above it that holds the first kind in its tag. Returns
// those that have to go further up. `inside` has the kinds from the margin down to `parent`.
fn fill(
  edit parent: Entry,
  blocks: [Block],
  names: ModelNames,
  inside: [Kind],
  edit room: Int,
) -> List<Waiting> fails Mistake {
  proved require is_well_nested(parent)
  claim if succeeds { parent.kind == old parent.kind and is_well_nested(parent) }

  var waiting = List<Waiting>()
  for block in blocks {
    if is_exception(block.head) {
      waiting.push(Waiting { exception: read_exception(block.head, names), line: block.head })
      continue
    }

    if gives_figures(block) {
      fail block.head.mistake("Figures go on a line of their own, at the left margin.")
    }

    if inside.size >= deepest { fail block.head.mistake("This is nested too deeply.") }
    nested = without_of(block)
    var part = read_piece(nested.head, names)
    if not can_hold(parent.kind, part.kind) {
      fail nested.head.mistake(misplaced(parent.kind, part.kind))
    }

    if parent.parts.first() is some(first) and (first.kind == :mppt) != (part.kind == :mppt) {
      fail nested.head.mistake(
        "An inverter that has an MPPT holds only MPPTs. Put each of its strings and boxes under one."
      )
    }

    waiting.append(fill(edit part, nested.children, names, inside + [part.kind], edit room))
    parent.parts.push(part)
    check_size(parent, nested.head)
  }

  others = apply_own(edit parent, waiting, edit room)
  for other in others {
    // Further up, this one could only find a piece that's outside what it's under.
    kind = other.exception.target[0].kind
    if parent.kind != :site and not inside.has(kind) {
      fail other.line.mistake(
        "The line that this is under holds no {kind.plural} directly. Give a fuller tag, or move the exception."
      )
    }
  }

  others
}

// "A of B" is short for B indented under A.
fn without_of(block: Block) -> Block {
  (head, some(inner)) = cut_at_of(block.head) else return block
  Block { head, children: [Block { head: inner, children: block.children }] }
}

fn apply_own(edit parent: Entry, take waiting: List<Waiting>, edit room: Int) -> List<Waiting> {
  proved require is_well_nested(parent)
  claim if succeeds { parent.kind == old parent.kind and is_well_nested(parent) }

  var others = List<Waiting>()
  for next in take waiting {
    if not parent.parts.any(part => part.kind == next.exception.target[0].kind) {
      others.push(next)
      continue
    }

    next.exception.apply(edit parent, edit room) catch misfit {
      fail next.line.mistake(explain(misfit))
    }

    check_size(parent, next.line)
  }

  others
}

fn check_size(entry: Entry, latest: Phrase) {
  if entry.held_count() > max_count {
    fail latest.mistake(
      "One {entry.kind.name} can't hold more than {max_count.with_commas()} pieces."
    )
  }

  if pieces_in(entry) > most_pieces {
    fail latest.mistake(
      "That makes more than {most_pieces.with_commas()} pieces, which is too many."
    )
  }
}

fn pieces_in(entry: Entry) -> Int { 1 + entry.parts.sum(part => part.count * pieces_in(part)) }

fn misplaced(parent: Kind, child: Kind) -> Text {
  if child == :panel { return "Panels go in a string, as in “string of 26 panels”." }
  if child == :mppt {
    return "MPPTs go directly in an inverter, as in “inverter of 12 mppts”."
  }

  "The {parent.name} that this is under can't hold {child.plural}."
}

fn explain(misfit: Misfit) -> Text {
  match misfit {
    :no_such_number(kind, number, held_count) =>
      "There's no {kind.prefix}{number}, since the numbers there end at {held_count}."
    :other_kind(named, number, found) =>
      "There's no {named.prefix}{number} there, but there is {found.prefix}{number}."
    :holds_other_kind(holder, found) =>
      "That {holder.name} holds {found.plural}, so this count doesn't fit it."
    :cannot_hold(holder, counted) =>
      "That {holder.name} can't hold {counted.plural}. Give the tag of the piece that they're in."
    :nothing_to_copy => "That piece is empty, so it has nothing to repeat."
    :too_many_variants => "The exceptions single out too many branches."
  }
}
