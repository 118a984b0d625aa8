// Reads the numbers back from the sentences, which the findings, the details and the CSV share.
import ../electrical/checks { Limit }
import ../testing/answers { amounts_in }

// Rounding goes wrong at these digits, so the numbers are made of nothing else.
const edgy_digits = [0, 1, 4, 5, 9]

type Length = Int where 1 <= it <= 13
type Place = Int where 0 <= it <= 8

// Two numbers that are close, with the lesser first.
data Close { digits: [u8; 13], length: Length, apart: u8, place: Place, is_above: Bool }

fn Close.pair(self) -> (Int, Int) {
  var number = 0
  for digit in @digits[..@length] { number = number * 10 + edgy_digits[digit % 5] }
  distance = (1 + Int(@apart % 9)) * Int(10).pow(@place)
  if @is_above or distance > number {
    (number, number + distance)
  } else {
    (number - distance, number)
  }
}

// The figure is whole. The load is on its true side, and is rounded as usual if that would do.
fn expect_true_to(sentence: Str, load: Int, figure: Int, unit: Unit) {
  amounts = amounts_in(sentence)
  (shown, usual) = (amounts[0], amounts_in(unit.rounded(load))[0])
  side = (load - figure).clamp(-1, 1)
  expect amounts.last() == figure
  expect (shown - figure).clamp(-1, 1) == side
  expect (shown - load).abs() <= (usual - load).abs()
  if (usual - figure).clamp(-1, 1) == side { expect shown == usual }
}

test "an overload reads as over its rating, even if it's only partly known" (
  close: Close,
  limit: Limit,
  is_known: Bool,
) {
  (rating, load) = close.pair()
  gap = if is_known { none } else { some(Gap { model: the_site, figure: :cold }) }
  sentence = explain_check(Check { limit, load: Amount { at_least: load, gap }, rating })
  expect_true_to(sentence, load, rating, limit.rating.unit)
  expect sentence.contains("≥") == not is_known
}

test "a caution's load reads as under its minimum, or over its top or its clip" (close: Close) {
  (low, high) = close.pair()
  expect_true_to(explain_caution(:past_edge(:min, low, high)), low, high, :volts)
  expect_true_to(explain_caution(:past_edge(:top, high, low)), high, low, :volts)
  expect_true_to(explain_caution(:past_edge(:clip, high, low)), high, low, :amps)
}
