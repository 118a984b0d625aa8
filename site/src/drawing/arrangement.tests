import ../report/design { Design }

test "branches get rows of their own, and strings line up" {
  design = Design("inverter\n  box\n    string of panel\n    string of 2 panels\n  string of panel")
  sheet = arrange(design, design.folded)
  expect sheet.placed.map(it => "{it.tags} {it.spot.column},{it.spot.row}") == [
    "INV1 0,0",
    "INV1.JB1 1,0",
    "INV1.JB1.S1 2,0",
    "INV1.JB1.S1.P1 3,0",
    "INV1.JB1.S2 2,1",
    "INV1.JB1.S2.P1–2 3,1",
    "INV1.S2 2,2",
    "INV1.S2.P1 3,2",
  ]
  expect sheet.placed[6].parent == Spot { column: 0, row: 0 } and sheet.placed[6].bus_from == 0
  expect sheet.columns.map(it => it.heading) == ["inverters", "boxes", "strings", "panels"]
}
