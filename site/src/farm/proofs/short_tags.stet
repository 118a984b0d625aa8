// The lemmas that show why no two short tags are the same.
part of short_tags

proof fn finds_its_group(parent: Piece, path: [Step]) {
  require path.size > 0 and is_path_in(parent, path)
  claim first_on(parent, path) is some(piece)
    and piece.kind == path[0].kind
    and can_hold(parent.kind, piece.kind)
    and is_path_in(piece, path[1..])
  claim every number in path[0].numbers { 1 <= number <= parent.held_count }
  claim every group in parent.groups {
    every number in path[0].numbers {
      if group.numbers.has(number) { first_on(parent, path) == group.piece }
    }
  }

  prove every number: Int { has_one_group(parent, number) }
}

proof fn first_group_has_one(parent: Piece) {
  require parent.held_count > 0
  claim parent.groups.first() is some(group) and group.numbers.has(1)

  is_in_one_group(parent, 1)
  is_in_one_group(parent, parent.groups[0].numbers[0])
}

// Where a lone piece is left out, the tag doesn't begin as that piece's would.
proof fn is_not_mistaken_for_it(parent: Piece, path: [Step]) {
  require is_path_in(parent, path) and not keeps_first_step(parent, path)
  claim shortened(parent, path).first() is some(top)
    and (Int(top.kind) > Int(path[0].kind) or (top.kind == path[0].kind and not top.numbers.has(1)))

  finds_its_group(parent, path)
  if first_on(parent, path) is some(lone) {
    finds_its_group(lone, path[1..])
    first_group_has_one(lone)
    if not keeps_first_step(lone, path[1..]) { is_not_mistaken_for_it(lone, path[1..]) }
  }
}

proof fn overlap_if_equal(a: [Step], b: [Step]) {
  require (every step in a { step.numbers.size == 1 })
    and every step in b { step.numbers.size == 1 }
  claim overlap(a, b) == (a == b)

  if a.size > 0 and b.size > 0 { overlap_if_equal(a[1..], b[1..]) }
}
