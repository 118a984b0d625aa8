import ../report/design { Design }
import ../testing/made_up { made_up_layout }

test "branches get rows of their own, and strings line up" {
  design = Design("inverter\n  box\n    string of panel\n    string of 2 panels\n  string of panel")
  sheet = arrange(design, design.folded)
  expect sheet.placed.map(it => "{it.full_tags} {it.spot.column},{it.spot.row}") == [
    "INV1 0,0",
    "INV1.JB1 1,0",
    "INV1.JB1.S1 2,0",
    "INV1.JB1.S1.P1 3,0",
    "INV1.JB1.S2 2,1",
    "INV1.JB1.S2.P1–2 3,1",
    "INV1.S2 2,2",
    "INV1.S2.P1 3,2",
  ]
  expect sheet.placed[6].parent == Spot { column: 0, row: 0 } and sheet.placed[6].bus_from == 0
  expect sheet.columns.map(it => it.heading) == ["inverters", "boxes", "strings", "panels"]
}

fn headings(text: Str) -> List<Text> {
  design = Design(text)
  arrange(design, design.folded).columns.map(it => it.heading)
}

test "a farm has a column for MPPTs just if it has any" {
  expect headings("inverter of mppt of string of panel\ninverter of box of string")
    == ["inverters", "mppts", "boxes", "strings", "panels"]
  expect headings("inverter of 3 strings of 26 panels\ninverter: max 2 mppts\nmppt: max 40 A")
    == ["inverters", "strings", "panels"]
}

test "MPPTs have one column to themselves, after each inverter and before each box" (seed: u32) {
  design = Design(made_up_layout(seed).text)
  placed = arrange(design, design.folded).placed
  mppt = placed.first_where(it => it.item.card.piece.kind == :mppt) else return
  for it in placed {
    match it.item.card.piece.kind {
      :transformer | :inverter => expect it.spot.column < mppt.spot.column
      :mppt => expect it.spot.column == mppt.spot.column
      else => expect it.spot.column > mppt.spot.column
    }
  }
}
