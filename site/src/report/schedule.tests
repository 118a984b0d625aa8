import ../examples { Example }
import ../testing/farms { box_farm }

test "a schedule has every panel and no tag twice, however little room it has" {
  design = Design(Example.larkfield.source)
  (room, size, still_folded) = each(
    (2000, 2 + 8 + 32 + 512 * 2, ""),
    (200, 2 + 8 + 32 + 34 * 2, "string"),
    (5, 24, "transformer"),
  )
  schedule = schedule_of(design, room)
  rows = schedule.rows()
  expect rows.size == size and (schedule.still_folded?.name else "") == still_folded
  expect rows.sum(row => if row.kind == "Panel" { row.quantity } else { 0 }) == 13_312
  expect Set.of(rows.map(row => row.tag)).size == size
}

test "a load that's only partly known is left blank" {
  rows = schedule_of(Design("panel: voc 50 V, isc 9 A\nstring of 2 panels"), 9).rows()
  expect rows[0].volts is none and rows[0].amps == 9.0
}

test "pieces are listed in order, even where an odd one parts a group" {
  rows = schedule_of(Design("3 boxes\nexcept JB2: use Big"), 9).rows()
  expect rows.map(row => row.tag) == ["JB1", "JB2", "JB3"]
}

test "a farm that has no transformers isn't said to have too many" {
  expect schedule_of(Design("2 boxes A\n2 boxes B\n2 boxes C"), 2).still_folded == :box
}

// These are in millionths.
type Cold = Int where -90_000_000 <= it <= 25_000_000
type Margin = Int where 0 <= it <= 100_000_000

fn as_number(millionths: Int) -> F64 { F64(millionths) / 1_000_000.0 }

test "each row of a CSV can be worked out again from its own cold morning and margin" (
  cold: Cold?,
  margin: Margin?,
  room: u8,
) {
  figures = [
    cold.map(it => "cold {as_number(it).to_fixed(6)} C") else "",
    margin.map(it => "margin {as_number(it).to_fixed(6)} %") else "",
  ]
  design = Design(box_farm("site: {figures.join(",")}\n3 strings of 28 panels"))
  rows = csv.rows(schedule_of(design, room).csv(), ',')
  expect rows.size > 5 and rows[0][9..] == ["Cold °C", "Margin %"]
  for row in rows[1..] {
    expect row.size == 11 and row[9].is_empty() == (cold is none)
    expect row[9].to_float() == cold.map(it => as_number(it))
    expect row[10].to_float() == as_number(margin else 0)
    if row[1] != "String" { continue }

    amps = 12.0 * (1.0 + (row[10].to_float() else 0.0) / 100.0)
    expect row[6].to_float() is some(listed) and (listed - amps).abs() < 0.006
    degrees = row[9].to_float() else continue
    panels = (row[4].to_float() else 0.0) / (row[3].to_float() else 0.0)
    volts = panels * 50.0 * (1.0 + 0.0025 * (25.0 - degrees))
    expect row[5].to_float() is some(listed) and (listed - volts).abs() < 0.006
  }
}

test "no name in a CSV can run as a formula, though a cold morning begins with a minus" {
  rows = csv.rows(schedule_of(Design("site: cold -0.5 C\nbox A;=1"), 9).csv(), ',')
  expect rows[1][2] == "A;'=1" and rows[1][9..] == ["-0.5", "0"]
}
