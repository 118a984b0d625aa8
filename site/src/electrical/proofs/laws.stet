// The lemmas that go from a piece's groups to its inputs, one by one.
part of laws

proof fn sum_one_by_one(groups: [Group], amount: fn(Piece) -> Int) {
  claim one_by_one(groups).sum(amount)
    == groups.sum(group => group.numbers.size * amount(group.piece))

  if groups.last() is some(last) {
    sum_one_by_one(groups[..groups.size - 1], amount)
    sum_of_copies(last.numbers, last.piece, amount)
  }
}

proof fn sum_of_copies(numbers: [Int], piece: Piece, amount: fn(Piece) -> Int) {
  claim numbers.map(_ => piece).sum(amount) == numbers.size * amount(piece)

  if numbers.size > 0 { sum_of_copies(numbers[..numbers.size - 1], piece, amount) }
}

proof fn size_one_by_one(groups: [Group]) {
  claim one_by_one(groups).size == groups.sum(group => group.numbers.size)

  if groups.size > 0 { size_one_by_one(groups[..groups.size - 1]) }
}

proof fn size_of_inputs(parts: [Piece]) {
  claim parts.flat_map(part => inputs_from(part)).size == parts.sum(part => inputs_from(part).size)

  if parts.size > 0 { size_of_inputs(parts[..parts.size - 1]) }
}

pub proof fn inputs_by_groups(piece: Piece) {
  claim plugged_into(piece).size == piece.groups.sum(group => {
    group.numbers.size
      * (if group.piece.kind == :mppt { group.piece.groups.sum(it => it.numbers.size) } else { 1 })
  })

  size_of_inputs(one_by_one(piece.groups))
  sum_one_by_one(piece.groups, part => inputs_from(part).size)
  prove every group in piece.groups {
    one_by_one(group.piece.groups).size == group.piece.groups.sum(it => it.numbers.size)
  } by {
    size_one_by_one(group.piece.groups)
  }
}
