// Every figure is a whole number of millionths of its unit. Sums are then exact, so rounding can't
// decide whether a load is over its rating.

pub const one = 1_000_000

pub type Millionths = Decimal(6)

pub table Unit       | symbol: Str {
  volts              | "V"
  amps               | "A"
  kilowatts          | "kW"
  kilovolt_amps      | "kVA"
  inputs             | "inputs"
  mppts              | "MPPTs"
  degrees            | "°C"
  percent            | "%"
  percent_per_degree | "%/°C"
}

// A figure that a load shouldn't be over, or one that it shouldn't be under.
pub type Bound = most(Int) | least(Int)

pub fn Bound.is_broken_by(self, load: Int) -> Bool {
  match self {
    :most(figure) => load > figure
    :least(figure) => load < figure
  }
}

// Writes a value as it was given, with all of its digits.
pub fn Unit.exact(self, value: Int) -> Text { @written(value, 1) }

// Writes a value that was worked out, with as many digits as are worth reading. If it's to stand
// beside a bound, it has as many more as it needs to read on its true side of that.
pub fn Unit.rounded(self, value: Int, beside: Bound? = none) -> Text {
  (size, _) = @scale_for(value)
  var step = if value < 100 * size { size / 100 } else { size / 10 }
  if beside is some(bound) {
    while bound.is_broken_by(nearest(value, step)) != bound.is_broken_by(value) { step /= 10 }
  }

  @written(value, step)
}

// Writes a value for a spreadsheet to read, with all of its digits and no unit.
pub fn plain_number(value: Int) -> Text {
  decimal_text(value, one).replace("−", "-").replace(",", "")
}

fn nearest(value: Int, step: Int) -> Int { (value + step / 2).floor_div(step) * step }

fn Unit.written(self, value: Int, step: Int) -> Text {
  (size, symbol) = @scale_for(value)
  "{decimal_text(nearest(value, step), size)} {symbol}"
}

fn Unit.scale_for(self, value: Int) -> (Int, Str) {
  match self {
    :kilowatts if value < one => (one / 1000, "W")
    :kilowatts if value >= 1000 * one => (1000 * one, "MW")
    :kilovolt_amps if value >= 1000 * one => (1000 * one, "MVA")
    :inputs if value == one => (one, "input")
    :mppts if value == one => (one, "MPPT")
    else => (one, @symbol)
  }
}

// Writes `value / size`, where `size` is a power of ten, with no zeros at the end.
fn decimal_text(value: Int, size: Int) -> Text {
  var fraction = value.abs() % size, digits = "{size}".size - 1
  whole = "{if value < 0 { "−" } else { "" }}{(value.abs() / size).with_commas()}"
  if fraction == 0 { return whole }

  while fraction % 10 == 0 {
    fraction /= 10
    digits -= 1
  }

  "{whole}.{fraction.zero_pad(digits)}"
}

expect Unit.volts.rounded(1_418_451_040) == "1,418.5 V"
expect Unit.volts.rounded(999_960_000) == "1,000 V"
expect Unit.amps.rounded(17_050_000) == "17.05 A"
expect Unit.kilowatts.rounded(550_000) == "550 W"
expect Unit.kilowatts.rounded(8_235_700_000) == "8.24 MW"
expect Unit.percent_per_degree.exact(-275_000) == "−0.275 %/°C"
expect Unit.inputs.exact(one) == "1 input"
expect Unit.volts.rounded(1_499_960_000, beside: :most(1500 * one)) == "1,500 V"
expect Unit.volts.rounded(1_499_960_000, beside: :least(1500 * one)) == "1,499.96 V"
