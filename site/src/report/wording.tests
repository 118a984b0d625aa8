// Reads the numbers back from the sentences, which the findings, the details and the CSV share.
import ../electrical/checks { Limit }
import ../testing/answers { amounts_in, findings }
import ./design { Design }
import ./schedule { schedule_of }

// Rounding goes wrong at these digits, so the numbers are made of nothing else.
const edgy_digits = [0, 1, 4, 5, 9]

type Length = Int where 1 <= it <= 13
type Place = Int where 0 <= it <= 8

// Two numbers that are close, with the lesser first.
data Close { digits: [u8; 13], length: Length, apart: u8, place: Place, is_above: Bool }

fn Close.pair(self) -> (Int, Int) {
  var number = 0
  for digit in @digits[..@length] { number = number * 10 + edgy_digits[digit % 5] }
  distance = (1 + Int(@apart % 9)) * Int(10).pow(@place)
  if @is_above or distance > number {
    (number, number + distance)
  } else {
    (number - distance, number)
  }
}

// The figure is whole. The load is on its true side, and is rounded as usual if that would do.
fn expect_true_to(sentence: Str, load: Int, figure: Int, unit: Unit) {
  amounts = amounts_in(sentence)
  (shown, usual) = (amounts[0], amounts_in(unit.rounded(load))[0])
  side = (load - figure).clamp(-1, 1)
  expect amounts.last() == figure
  expect (shown - figure).clamp(-1, 1) == side
  expect (shown - load).abs() <= (usual - load).abs()
  if (usual - figure).clamp(-1, 1) == side { expect shown == usual }
}

test "an overload reads as over its rating, even if it's only partly known" (
  close: Close,
  limit: Limit,
  is_known: Bool,
) {
  (rating, load) = close.pair()
  gap = if is_known { none } else { some(Gap { model: the_site, figure: :cold }) }
  sentence = explain_check(Check { limit, load: Amount { at_least: load, gap }, rating })
  expect_true_to(sentence, load, rating, limit.rating.unit)
  expect sentence.contains("≥") == not is_known
}

test "a caution's load reads as under its minimum, or over its top or its clip" (close: Close) {
  (low, high) = close.pair()
  expect_true_to(explain_caution(:past_edge(:min, low, high)), low, high, :volts)
  expect_true_to(explain_caution(:past_edge(:top, high, low)), high, low, :volts)
  expect_true_to(explain_caution(:past_edge(:clip, high, low)), high, low, :amps)
}

test "an overload reads as more than its rating" {
  transformer = "transformer of 3 inverters\ninverter: ac 1048 kVA\ntransformer: max 3142 kVA"
  said = "AC power is 3.144 MVA, which is 2 kVA over the rating of 3.142 MVA."
  expect findings(transformer)[0] == "Overloaded, 1 transformer at T1: {said}"
  expect schedule_of(Design(transformer), 9).csv().contains(`Overloaded,"` + said + `"`)

  inverter = "inverter of 77 strings of 26 panels\npanel: power 550 W\ninverter: max"
  expect findings("{inverter} 1101 kW")[0]
    == "Overloaded, 1 inverter at INV1: DC power is 1.1011 MW, which is 100 W over the rating of 1.101 MW."
  expect findings("{inverter} 1000 kW")[0]
    == "Overloaded, 1 inverter at INV1: DC power is 1.1 MW, which is 101.1 kW over the rating of 1 MW."
}

test "a string that's under its minimum reads as less" {
  (panels, vmp, minimum, load) = each((20, "40", "720.04", "720"), (26, "36.324", "850", "849.98"))
  text = """
    inverter of string of {panels} panels
    site: hot 65 C
    panel: vmp {vmp} V, vmp-temp -0.25 %/C
    inverter: min {minimum} V
    """
  expect findings(text)[0]
    == "Caution, 1 inverter at INV1: A string falls to {load} V when it's hot, below the minimum of {minimum} V."
}
