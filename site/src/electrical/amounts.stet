// Sums in which a figure may be missing.
import ./figures { Figure, Model }
import ./units { one }

pub data Gap { model: Model, figure: Figure }

// With no gap, `at_least` is the whole amount. With one, it's as much as is known, which can be
// enough to show an overload but never to rule one out.
pub data Amount { at_least: Int, gap: Gap? = none }

// What each of several identical pieces brings to their parent.
pub data Share { copies: Int, amount: Amount }

pub type Rule = sum | highest | lowest

pub fn combine(rule: Rule, shares: [Share]) -> Amount {
  // A missing figure is never forgotten on the way up.
  claim (result.gap is none) == every share in shares { share.amount.gap is none }
  claim match rule {
    :sum => result.at_least == shares.sum(share => share.copies * share.amount.at_least)
    :highest => every share in shares { result.at_least >= share.amount.at_least }
    :lowest => every share in shares { result.at_least <= share.amount.at_least }
  }

  claim rule == :sum
    or shares.is_empty()
    or any share in shares { result.at_least == share.amount.at_least }

  at_least = match rule {
    :sum => shares.sum(share => share.copies * share.amount.at_least)
    :highest => shares.map(share => share.amount.at_least).max() else 0
    :lowest => shares.map(share => share.amount.at_least).min() else 0
  }

  for share in shares {
    if share.amount.gap is not none { return Amount { at_least, gap: share.amount.gap } }
  }

  Amount { at_least }
}

// A datasheet gives its figures for cells at 25 °C.
pub const test_temperature = 25 * one

const whole = 100 * one * one

// A panel's voltage at another temperature, rounded up to a microvolt.
pub fn voltage_at(voltage: Int, percent_per_degree: Int, temperature: Int) -> Int {
  spec exact = voltage * (100_000_000_000_000 + percent_per_degree * (temperature - 25_000_000))
  claim (result - 1) * 100_000_000_000_000 < exact <= result * 100_000_000_000_000

  // A cold morning never looks safer than the datasheet does.
  claim if voltage >= 0 and percent_per_degree <= 0 and temperature <= 25_000_000 {
    result >= voltage
  }

  share = whole + percent_per_degree * (temperature - test_temperature)
  Int((i128(voltage) * share + (whole - 1)).floor_div(whole))
}

// A current with a margin added, rounded up to a microamp.
pub fn with_margin(current: Int, percent: Int) -> Int {
  spec exact = current * (100_000_000 + percent)
  claim (result - 1) * 100_000_000 < exact <= result * 100_000_000
  claim if current >= 0 and percent >= 0 { result >= current }

  current + (current * percent).ceil_div(100 * one)
}

expect voltage_at(49_600_000, -270_000, -12 * one) == 54_555_040
expect voltage_at(40 * one, -400_000, 75 * one) == 32 * one
expect with_margin(14 * one, 25 * one) == 17_500_000
