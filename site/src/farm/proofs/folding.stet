// The lemmas behind `identical_branches_fold`. Those of short tags use `is_in_one_group` too.
part of folding

proof fn stands_only_for_twins(piece: Piece, a: Entry, b: Entry) {
  require stands_for(piece, a) and stands_for(piece, b)
  claim are_identical(a, b)

  prove every group in piece.groups {
    every number in group.numbers {
      part_numbered(a.parts, number) is some(in_a)
        and part_numbered(b.parts, number) is some(in_b)
        and are_identical(in_a, in_b)
    }
  } by {
    if part_numbered(a.parts, number) is some(in_a)
        and part_numbered(b.parts, number) is some(in_b) {
      stands_only_for_twins(group.piece, in_a, in_b)
    }
  }

  prove every number: Int {
    (1 <= number <= piece.held_count) == any group in piece.groups { group.numbers.has(number) }
  }
}

proof fn stands_for_both(piece: Piece, a: Entry, b: Entry) {
  require stands_for(piece, a) and are_identical(a, b)
  claim stands_for(piece, b)

  prove every group in piece.groups {
    every number in group.numbers {
      part_numbered(b.parts, number) is some(part) and stands_for(group.piece, part)
    }
  } by {
    if part_numbered(a.parts, number) is some(in_a)
        and part_numbered(b.parts, number) is some(in_b) {
      stands_for_both(group.piece, in_a, in_b)
    }
  }
}

// Whether a number is in a group just if the piece holds that many, and is never in two.
pub spec fn has_one_group(parent: Piece, number: Int) -> Bool {
  (1 <= number <= parent.held_count) == (any group in parent.groups { group.numbers.has(number) })
    and agree_on(parent.groups, number)
}

spec fn agree_on(groups: [Group], number: Int) -> Bool {
  every a in groups {
    every b in groups {
      if a.numbers.has(number) and b.numbers.has(number) { a == b }
    }
  }
}

pub proof fn is_in_one_group(parent: Piece, number: Int) {
  claim has_one_group(parent, number)

  prove parent.groups.sum(group => group.numbers.count_of(number))
    == (if 1 <= number <= parent.held_count { 1 } else { 0 })
}

proof fn folds_one_way(a: Piece, b: Piece, entry: Entry) {
  require stands_for(a, entry) and stands_for(b, entry)
  claim a == b

  // By induction, they have the same piece at each number.
  prove every ours in a.groups {
    every theirs in b.groups {
      every number in ours.numbers {
        if theirs.numbers.has(number) { ours.piece == theirs.piece }
      }
    }
  } by {
    if part_numbered(entry.parts, number) is some(part) {
      folds_one_way(ours.piece, theirs.piece, part)
    }
  }

  // So each has all that the other does, and there's only one tidy way to group that.
  is_covered(a, b)
  is_covered(b, a)
  groups_are_equal(a.groups, b.groups)
}

// Whether each number in `ours` has the same piece in `theirs`.
spec fn are_within(ours: [Group], theirs: [Group]) -> Bool {
  every group in ours {
    every number in group.numbers {
      any other in theirs { other.piece == group.piece and other.numbers.has(number) }
    }
  }
}

proof fn is_covered(a: Piece, b: Piece) {
  require a.held_count == b.held_count
  require every ours in a.groups {
    every theirs in b.groups {
      every number in ours.numbers {
        if theirs.numbers.has(number) { ours.piece == theirs.piece }
      }
    }
  }

  claim are_within(a.groups, b.groups)

  prove every group in a.groups {
    every number in group.numbers {
      any other in b.groups { other.numbers.has(number) }
    }
  } by {
    is_in_one_group(a, number)
    is_in_one_group(b, number)
  }
}

proof fn groups_are_equal(a: [Group], b: [Group]) {
  require are_tidy(a) and are_tidy(b) and are_within(a, b) and are_within(b, a)
  claim a == b

  // They have the same groups, and both are in the order of their first numbers.
  prove every group in a { b.has(group) } by { has_the_group(a, b, group) }
  prove every group in b { a.has(group) } by { has_the_group(b, a, group) }  // And the other way.
}

proof fn has_the_group(a: [Group], b: [Group], group: Group) {
  require are_tidy(a) and are_tidy(b) and are_within(a, b) and are_within(b, a) and a.has(group)
  claim b.has(group)

  prove every other in b {
    if other.piece == group.piece { other.numbers == group.numbers }
  } by {
    numbers_are_in_one_order(other.numbers, group.numbers)
  }
}

proof fn numbers_are_in_one_order(a: [Int], b: [Int]) {
  require ascends(a) and ascends(b)
  require (every number in a { b.has(number) }) and every number in b { a.has(number) }
  claim a == b

  if a.size > 0 and b.size > 0 { numbers_are_in_one_order(a[1..], b[1..]) }
}
