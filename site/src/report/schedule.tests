import ../examples { Example }

test "a schedule has every panel and no tag twice, however little room it has" {
  design = Design(Example.larkfield.source)
  (room, size, still_folded) = each(
    (2000, 2 + 8 + 32 + 512 * 2, ""),
    (200, 2 + 8 + 32 + 34 * 2, "string"),
    (5, 24, "transformer"),
  )
  schedule = schedule_of(design, room)
  rows = schedule.rows()
  expect rows.size == size and (schedule.still_folded?.name else "") == still_folded
  expect rows.sum(row => if row.kind == "Panel" { row.quantity } else { 0 }) == 13_312
  expect Set.of(rows.map(row => row.tag)).size == size
}

test "a load that's only partly known is left blank" {
  rows = schedule_of(Design("panel: voc 50 V, isc 9 A\nstring of 2 panels"), 9).rows()
  expect rows[0].volts is none and rows[0].amps == 9.0
}

test "pieces are listed in order, even where an odd one parts a group" {
  rows = schedule_of(Design("3 boxes\nexcept JB2: use Big"), 9).rows()
  expect rows.map(row => row.tag) == ["JB1", "JB2", "JB3"]
}

test "a farm that has no transformers isn't said to have too many" {
  expect schedule_of(Design("2 boxes A\n2 boxes B\n2 boxes C"), 2).still_folded == :box
}
