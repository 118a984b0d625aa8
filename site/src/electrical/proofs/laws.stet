// The lemmas that go from a piece's groups to its inputs, one by one.
part of laws

proof fn sum_one_by_one(groups: [Group], amount: fn(Piece) -> Int) {
  claim one_by_one(groups).sum(amount)
    == groups.sum(group => group.numbers.size * amount(group.piece))

  if groups.last() is some(last) { sum_one_by_one(groups[..groups.size - 1], amount) }
}

proof fn size_one_by_one(groups: [Group]) {
  claim one_by_one(groups).size == groups.sum(group => group.numbers.size)

  if groups.size > 0 { size_one_by_one(groups[..groups.size - 1]) }
}

proof fn size_of_inputs(parts: [Piece]) {
  claim parts.flat_map(part => inputs_from(part)).size == parts.sum(part => inputs_from(part).size)

  if parts.size > 0 { size_of_inputs(parts[..parts.size - 1]) }
}

pub proof fn inputs_by_groups(piece: Piece) {
  claim plugged_into(piece).size == piece.groups.sum(group => {
    group.numbers.size
      * (if group.piece.kind == :mppt { group.piece.groups.sum(it => it.numbers.size) } else { 1 })
  })

  size_of_inputs(one_by_one(piece.groups))
  sum_one_by_one(piece.groups, part => inputs_from(part).size)
  prove every group in piece.groups {
    one_by_one(group.piece.groups).size == group.piece.groups.sum(it => it.numbers.size)
  } by {
    size_one_by_one(group.piece.groups)
  }
}

proof fn has_one_by_one(groups: [Group]) {
  require every group in groups { group.numbers.size > 0 }
  claim every part: Piece {
    one_by_one(groups).has(part) == any group in groups { group.piece == part }
  }

  if groups.size > 0 { has_one_by_one(groups[..groups.size - 1]) }
}

proof fn panels_one_by_one(piece: Piece) {
  require piece.kind != :panel
  claim count_in(piece, [:panel]) == one_by_one(piece.groups).sum(it => count_in(it, [:panel]))

  sum_one_by_one(piece.groups, it => count_in(it, [:panel]))
}

proof fn panels_of_parts(parts: [Piece]) {
  claim parts.sum(it => count_in(it, [:panel]))
    == parts.flat_map(part => inputs_from(part)).sum(it => count_in(it, [:panel]))

  if parts.last() is some(last) {
    panels_of_parts(parts[..parts.size - 1])
    if last.kind == :mppt { panels_one_by_one(last) }
  }
}

proof fn panels_on_inputs(piece: Piece) {
  require piece.kind == :inverter
  claim count_in(piece, [:panel]) == plugged_into(piece).sum(it => count_in(it, [:panel]))

  panels_one_by_one(piece)
  panels_of_parts(one_by_one(piece.groups))
}

// Whether a piece has the load that these would give if they were all in parallel.
spec fn is_loaded_by(piece: Piece, parts: [Piece], quantity: Quantity, catalog: Catalog) -> Bool {
  load = least_load(piece, quantity, catalog)
  rule = law(quantity, :box)
  is_known(piece, quantity, catalog) == (every part in parts { is_known(part, quantity, catalog) })
    and is_live(piece, quantity) == (any part in parts { is_live(part, quantity) })
    and (rule != :sum or load == parts.sum(part => least_load(part, quantity, catalog)))
    and (rule != :highest or every part in parts {
      not is_live(part, quantity) or least_load(part, quantity, catalog) <= load
    })
    and (rule != :lowest or every part in parts {
      not is_live(part, quantity) or least_load(part, quantity, catalog) >= load
    })
    and (rule == :sum
      or if is_live(piece, quantity) {
        any part in parts {
          is_live(part, quantity) and least_load(part, quantity, catalog) == load
        }
      } else {
        load == 0
      })
}

proof fn loaded_one_by_one(piece: Piece, quantity: Quantity, catalog: Catalog) {
  require piece.kind is :inverter | :mppt and quantity != :ac_power
  claim is_loaded_by(piece, one_by_one(piece.groups), quantity, catalog)

  has_one_by_one(piece.groups)
  sum_one_by_one(piece.groups, part => least_load(part, quantity, catalog))
  spare_has_no_load(piece, quantity, catalog)
  prove is_live(piece, quantity) == any group in piece.groups { is_live(group.piece, quantity) }
  prove law(quantity, piece.kind) == law(quantity, :box)
  bounded_by_groups(piece, quantity, catalog)
  prove every part in one_by_one(piece.groups) {
    any group in piece.groups { group.piece == part }
  }

  prove every group in piece.groups { one_by_one(piece.groups).has(group.piece) }
}

proof fn bounded_by_groups(piece: Piece, quantity: Quantity, catalog: Catalog) {
  require piece.kind != source_of(quantity)

  spec load = least_load(piece, quantity, catalog)
  spec rule = law(quantity, piece.kind)
  claim rule != :highest or every group in piece.groups {
    not is_live(group.piece, quantity) or least_load(group.piece, quantity, catalog) <= load
  }

  claim rule != :lowest or every group in piece.groups {
    not is_live(group.piece, quantity) or least_load(group.piece, quantity, catalog) >= load
  }

  claim rule == :sum
    or (every group in piece.groups { not is_live(group.piece, quantity) })
    or any group in piece.groups {
      is_live(group.piece, quantity) and least_load(group.piece, quantity, catalog) == load
    }
}

proof fn loaded_from(part: Piece, quantity: Quantity, catalog: Catalog) {
  require quantity != :ac_power
  claim is_loaded_by(part, inputs_from(part), quantity, catalog)

  spare_has_no_load(part, quantity, catalog)
  if part.kind == :mppt { loaded_one_by_one(part, quantity, catalog) }
}

proof fn loads_of_parts(parts: [Piece], quantity: Quantity, catalog: Catalog) {
  require quantity != :ac_power and law(quantity, :box) == :sum
  claim parts.sum(it => least_load(it, quantity, catalog))
    == parts.flat_map(part => inputs_from(part)).sum(it => least_load(it, quantity, catalog))

  if parts.last() is some(last) {
    loads_of_parts(parts[..parts.size - 1], quantity, catalog)
    loaded_from(last, quantity, catalog)
  }
}

proof fn loaded_by_inputs(piece: Piece, quantity: Quantity, catalog: Catalog) {
  require piece.kind == :inverter and quantity != :ac_power
  claim is_loaded_by(piece, plugged_into(piece), quantity, catalog)

  parts = one_by_one(piece.groups)
  loaded_one_by_one(piece, quantity, catalog)
  prove every part in parts { is_loaded_by(part, inputs_from(part), quantity, catalog) } by {
    loaded_from(part, quantity, catalog)
  }

  prove every input: Piece {
    plugged_into(piece).has(input) == any part in parts { inputs_from(part).has(input) }
  }

  if law(quantity, :box) == :sum { loads_of_parts(parts, quantity, catalog) }
}

proof fn loaded_in_any_order(
  a: Piece,
  on_a: [Piece],
  b: Piece,
  on_b: [Piece],
  quantity: Quantity,
  catalog: Catalog,
) {
  require is_permutation(on_a, on_b)
  require is_loaded_by(a, on_a, quantity, catalog) and is_loaded_by(b, on_b, quantity, catalog)
  claim least_load(a, quantity, catalog) == least_load(b, quantity, catalog)
  claim is_known(a, quantity, catalog) == is_known(b, quantity, catalog)
}

// Whether two checks differ at most in which missing figure they name.
spec fn are_alike(a: Check, b: Check) -> Bool {
  a.rating == b.rating
    and a.load.at_least == b.load.at_least
    and (a.load.gap is none) == (b.load.gap is none)
}

proof fn working_range_keeps_loads(
  piece: Piece,
  quantity: Quantity,
  before: Catalog,
  after: Catalog,
) {
  require differ_in_working_range(before, after)
  claim least_load(piece, quantity, before) == least_load(piece, quantity, after)
  claim is_known(piece, quantity, before) == is_known(piece, quantity, after)

  prove every group in piece.groups {
    least_load(group.piece, quantity, before) == least_load(group.piece, quantity, after)
      and is_known(group.piece, quantity, before) == is_known(group.piece, quantity, after)
  } by {
    working_range_keeps_loads(group.piece, quantity, before, after)
  }

  flat_map_same(
    piece.groups,
    group => if is_live(group.piece, quantity) {
      [least_load(group.piece, quantity, before)]
    } else {
      []
    },
    piece.groups,
    group => if is_live(group.piece, quantity) {
      [least_load(group.piece, quantity, after)]
    } else {
      []
    },
  )
}
