// Farms of string inverters, with answers that were worked out by hand.
import ../electrical/units { one }
import ../examples { Example }
import ../farm/kinds { Kind }
import ../testing/answers { findings, marked, totals }
import ../testing/farms { two_inverters, with_mppt_figures, with_spares }
import ./design { Design }
import ./schedule { schedule_of }

// Each symbol of a kind, with the loads that it's checked for, in whole units.
fn loads(text: Str, kind: Kind) -> List<Text> {
  Design(text).folded
    .filter(item => item.card.piece.kind == kind)
    .map(
      item => "{item.card.full_tags()} {item.checks.map(it => "{it.load.at_least / one}").join(" ")}"
    )
}

test "identical MPPTs share a symbol, and each has a row of the schedule" {
  text = with_mppt_figures(two_inverters)
  expect totals(text) == "1248 panels, 1322 within" and findings(text) == []
  expect loads(text, :mppt) == ["INV1–2.MPPT1–12 1430 30"]
  expect loads(text, :inverter) == ["INV1–2 1430 360"]
  rows = schedule_of(Design(text), 4000).rows()
  expect rows.size == 122 and rows.count(row => row.kind == "MPPT") == 24
}

test "a schedule that has no room for the strings still lists each MPPT, if it can" {
  text = with_mppt_figures(two_inverters)
  (room, size, still_folded) = each((100, 2 + 24 * 3, Kind.string), (50, 2 * 4, Kind.mppt))
  schedule = schedule_of(Design(text), room)
  expect schedule.items.size == size and schedule.still_folded == still_folded
}

test "a third string overloads its MPPT, and not the inverter" {
  text = with_mppt_figures("{two_inverters}\nexcept INV2.MPPT5: 3 strings")
  expect totals(text) == "1274 panels, 1 overloaded, 1348 within"
  expect findings(text) == [
    "Overloaded, 1 MPPT at INV2.MPPT5: Design current is 45 A, which is 5 A over the rating of 40 A.",
  ]
  expect marked(text) == ["except INV2.MPPT5: 3 strings", "max 40 A"]
  expect loads(text, :inverter) == ["INV1 1430 360", "INV2 1430 375"]
  expect loads(text, :mppt)
    == ["INV1.MPPT1–12 1430 30", "INV2.MPPT1–4,6–12 1430 30", "INV2.MPPT5 1430 45"]
  expect Design(with_mppt_figures("{two_inverters}\nexcept INV1: 10 mppts")).site.count(:panel)
    == 1144
}

test "an MPPT borrows no rating from its inverter, and needs both V and A" {
  ratings = each("", "mppt: max 1500 V", "mppt: max 40 A", "mppt: max 90 kW, max 2 inputs")
  text = with_mppt_figures(two_inverters).replace("mppt: max 1500 V, max 40 A", ratings)
  expect totals(text) == "1248 panels, 24 unchecked, 1298 within"
  expect Design(text).folded
      .filter(item => item.verdict == :unchecked)
      .map(item => item.card.full_tags())
    == ["INV1–2.MPPT1–12"]
}

test "an inverter's inputs are the strings and boxes on its MPPTs, and a spare is one of those MPPTs" {
  text = with_mppt_figures("{with_spares}\ninverter: max 17 inputs, max 12 mppts")
  expect totals(text) == "468 panels, 500 within" and findings(text) == []
  expect findings(with_mppt_figures("{with_spares}\ninverter: max 16 inputs, max 12 mppts")) == [
    "Overloaded, 1 inverter at INV1: Input count is 17 inputs, which is 1 input over the rating of 16 inputs.",
  ]
  too_many = with_mppt_figures("{with_spares}\ninverter: max 17 inputs, max 11 mppts")
  expect findings(too_many) == [
    "Overloaded, 1 inverter at INV1: MPPT count is 12 MPPTs, which is 1 MPPT over the rating of 11 MPPTs.",
  ]
  expect marked(too_many) == ["inverter", "max 11 mppts"]
}

test "an inverter that states its MPPTs gets a caution if its strings or boxes aren't on any" {
  text = with_mppt_figures(
    "inverter of {each("3 strings", "box of 3 strings")} of 26 panels\ninverter: max 2 mppts"
  )
  expect findings(text) == [
    "Caution, 1 inverter at INV1: Strings or boxes are plugged straight into this inverter, so their MPPTs aren't given.",
  ]
  expect findings(with_mppt_figures("inverter\ninverter: max 2 mppts")) == []
}

test "strings on one MPPT may differ by a twentieth, and those on different ones freely" {
  expect findings(with_mppt_figures("{two_inverters}\nexcept INV1.MPPT1.S2: 24 panels"))
    == ["Caution, 1 MPPT at INV1.MPPT1: Strings of 1,200 V and 1,300 V at 25 °C are in parallel."]
  expect findings(with_mppt_figures("{two_inverters}\nexcept INV1.MPPT1.S2: 25 panels")) == []
  expect findings(with_mppt_figures("{two_inverters}\nexcept INV1.MPPT1.S1-2: 24 panels")) == []
}

test "the example of string inverters has a spare, and a caution for its short row" {
  text = Example.orchard.source
  expect totals(text) == "2286 panels, 2426 within"
  expect findings(text) == [
    "Caution, 1 MPPT at INV4.MPPT11: Strings of 1,190.4 V and 1,289.6 V at 25 °C are in parallel.",
  ]
  expect loads(text, :mppt).has("INV1–3.MPPT12 0 0 0")
}
