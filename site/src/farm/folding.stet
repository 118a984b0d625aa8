// Folds the branches that are identical, wherever they were written in their parent.
import ./kinds { Kind, can_hold }
import ./outline { Entry, is_well_nested, part_numbered, written_count }

part proofs/folding

// One piece of equipment, with all that's connected beneath it. It doesn't know where it was
// written, so `==` compares two of them all the way down and by nothing else.
pub type Piece {
  pub readonly kind: Kind,
  pub readonly model: Text,
  pub readonly held_count: Int,
  pub readonly groups: List<Group>,
}
  // Each number from 1 to `held_count` belongs to just one piece.
  claim every number: Int {
    @groups.sum(group => group.numbers.count_of(number))
      == (if 1 <= number <= @held_count { 1 } else { 0 })
  }
  claim every group in @groups { can_hold(@kind, group.piece.kind) }
  claim are_tidy(@groups)

// Identical pieces in one parent, and the numbers that they have there.
pub data Group { numbers: List<Int>, piece: Piece }

// No two groups have the same piece, and all is in order, so there's just one way to fold anything.
spec fn are_tidy(groups: [Group]) -> Bool {
  (every group in groups { group.numbers.size > 0 and ascends(group.numbers) })
    and every later in 0..groups.size {
      every earlier in 0..later {
        groups[earlier].piece != groups[later].piece
          and groups[earlier].numbers[0] < groups[later].numbers[0]
      }
    }
}

spec fn ascends(numbers: [Int]) -> Bool {
  every later in 0..numbers.size {
    every earlier in 0..later { numbers[earlier] < numbers[later] }
  }
}

pub spec fn count_in(piece: Piece, kinds: [Kind]) -> Int {
  claim result >= 0

  (if kinds.has(piece.kind) { 1 } else { 0 })
    + piece.groups.sum(group => group.numbers.size * count_in(group.piece, kinds))
}

// How many pieces of a kind there are in this one, counting itself.
pub fn Piece.count(self, kind: Kind) -> Int {
  claim result == count_in(self, [kind])

  var total = if @kind == kind { 1 } else { 0 }
  for group in @groups { total += group.numbers.size * group.piece.count(kind) }
  total
}

// Whether `piece` is just what `entry` describes, number by number and all the way down.
pub spec fn stands_for(piece: Piece, entry: Entry) -> Bool {
  piece.kind == entry.kind
    and piece.model == entry.model
    and piece.held_count == entry.parts.sum(part => part.count)
    and every group in piece.groups {
      every number in group.numbers {
        part_numbered(entry.parts, number) is some(part) and stands_for(group.piece, part)
      }
    }
}

pub fn fold(entry: Entry) -> Piece {
  proved require is_well_nested(entry)
  claim stands_for(result, entry)
  claim every kinds: List<Kind> { count_in(result, kinds) == written_count(entry, kinds) }

  var groups = List<Group>(), held_count = 0
  for done, part in entry.parts {
    invariant are_tidy(groups)
    invariant held_count == entry.parts[..done].sum(it => it.count)
    invariant every number: Int {
      groups.sum(group => group.numbers.count_of(number))
        == (if 1 <= number <= held_count { 1 } else { 0 })
    }

    invariant every kinds: List<Kind> {
      groups.sum(group => group.numbers.size * count_in(group.piece, kinds))
        == entry.parts[..done].sum(it => it.count * written_count(it, kinds))
    }

    invariant every group in groups {
      every number in group.numbers {
        number <= held_count
          and part_numbered(entry.parts[..done], number) is some(it)
          and stands_for(group.piece, it)
      }
    }

    join(edit groups, numbers_after(held_count, part.count), fold(part))
    held_count += part.count
  }

  Piece { kind: entry.kind, model: entry.model, held_count, groups }
}

fn numbers_after(last: Int, count: Size) -> List<Int> {
  claim result.size == count
  claim every at, number in result { number == last + at + 1 }
  claim every number: Int {
    result.count_of(number) == (if last < number <= last + count { 1 } else { 0 })
  }

  var numbers = List<Int>()
  for offset in 0..count { numbers.push(last + offset + 1) }
  numbers
}

// Adds pieces to the group that's identical to them, or else starts a group.
fn join(edit groups: List<Group>, take numbers: List<Int>, take piece: Piece) {
  claim every kinds: List<Kind> {
    groups.sum(group => group.numbers.size * count_in(group.piece, kinds))
      == (old groups).sum(group => group.numbers.size * count_in(group.piece, kinds))
        + numbers.size * count_in(piece, kinds)
  }

  claim every group in groups {
    every number in group.numbers {
      (group.piece == piece and numbers.has(number)) or any earlier in old groups {
        earlier.piece == group.piece and earlier.numbers.has(number)
      }
    }
  }

  if groups.find_where(group => group.piece == piece) is some(at) {
    groups[at].numbers.append(numbers)
  } else {
    groups.push(Group { numbers, piece })
  }
}

// Whether two pieces were written alike, number by number and all the way down, on whatever lines.
pub spec fn are_identical(a: Entry, b: Entry) -> Bool {
  a.kind == b.kind
    and a.model == b.model
    and a.parts.sum(part => part.count) == b.parts.sum(part => part.count)
    and every part in a.parts {
      every number: Int {
        if part_numbered(a.parts, number) == part {
          part_numbered(b.parts, number) is some(other) and are_identical(part, other)
        }
      }
    }
}

// A group has just those pieces in its parent that are identical to any one of its own.
pub proof fn identical_branches_fold(
  piece: Piece,
  entry: Entry,
  group: Group,
  own: Int,
  other: Int,
) {
  require stands_for(piece, entry) and piece.groups.has(group) and group.numbers.has(own)
  claim group.numbers.has(other)
    == (part_numbered(entry.parts, own) is some(a)
      and part_numbered(entry.parts, other) is some(b)
      and are_identical(a, b))

  if part_numbered(entry.parts, own) is some(a) and part_numbered(entry.parts, other) is some(b) {
    if group.numbers.has(other) { stands_only_for_twins(group.piece, a, b) }
    if are_identical(a, b) {
      stands_for_both(group.piece, a, b)
      is_in_one_group(piece, other)
      prove every rival in piece.groups {
        if rival.numbers.has(other) { rival.piece == group.piece }
      } by {
        folds_one_way(rival.piece, group.piece, b)
      }
    }
  }
}
