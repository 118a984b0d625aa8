// Every figure is a whole number of millionths of its unit. Sums are then exact, so rounding can't
// decide whether a load is over its rating.

pub const one = 1_000_000

pub type Millionths = Decimal(6)

pub table Unit       | symbol: Str {
  volts              | "V"
  amps               | "A"
  kilowatts          | "kW"
  kilovolt_amps      | "kVA"
  inputs             | "inputs"
  mppts              | "MPPTs"
  degrees            | "°C"
  percent            | "%"
  percent_per_degree | "%/°C"
}

// Writes a value as it was given, with all of its digits.
pub fn Unit.exact(self, value: Int) -> Text { @written(value, places: 9) }

// Writes a value that was worked out, with as many digits as are worth reading.
pub fn Unit.rounded(self, value: Int) -> Text {
  (size, _) = @scale_for(value)
  @written(value, places: if value < 100 * size { 2 } else { 1 })
}

fn Unit.written(self, value: Int, places: Size = 0) -> Text {
  (size, symbol) = @scale_for(value)
  "{decimal_text(value, size, places)} {symbol}"
}

fn Unit.scale_for(self, value: Int) -> (Int, Str) {
  match self {
    :kilowatts if value < one => (one / 1000, "W")
    :kilowatts if value >= 1000 * one => (1000 * one, "MW")
    :kilovolt_amps if value >= 1000 * one => (1000 * one, "MVA")
    :inputs if value == one => (one, "input")
    :mppts if value == one => (one, "MPPT")
    else => (one, @symbol)
  }
}

// Writes `value / size`, where `size` is a power of ten, with no zeros at the end.
fn decimal_text(value: Int, size: Int, places: Size) -> Text {
  step = max(1, size / Int(10).pow(places))
  rounded = (value.abs() + step / 2) / step * step
  var fraction = rounded % size, digits = "{size}".size - 1
  whole = "{if value < 0 { "−" } else { "" }}{(rounded / size).with_commas()}"
  if fraction == 0 { return whole }

  while fraction % 10 == 0 {
    fraction /= 10
    digits -= 1
  }

  "{whole}.{fraction.zero_pad(digits)}"
}

expect Unit.volts.rounded(1_418_451_040) == "1,418.5 V"
expect Unit.volts.rounded(999_960_000) == "1,000 V"
expect Unit.amps.rounded(17_050_000) == "17.05 A"
expect Unit.kilowatts.rounded(550_000) == "550 W"
expect Unit.kilowatts.rounded(8_235_700_000) == "8.24 MW"
expect Unit.percent_per_degree.exact(-275_000) == "−0.275 %/°C"
expect Unit.inputs.exact(one) == "1 input"
