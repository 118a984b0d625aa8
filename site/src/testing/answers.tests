// Reads back what the program says of a description.

// How many millionths of a V, an A, a kW or a kVA each is.
table millionths_in(symbol: Str) -> Int? {
  "W"                                      => 1000
  "V" or "A" or "kW" or "kVA"              => 1_000_000
  "input" or "inputs" or "MPPT" or "MPPTs" => 1_000_000
  "MW" or "MVA"                            => 1_000_000_000
  else                                     => none
}

// Each number that has a unit after it, as a reader would take it.
pub fn amounts_in(text: Str) -> List<Int> {
  plain = text.replace(",", "")
  words = plain.words().list()
  var amounts = List<Int>()
  for at in 1..words.size {
    size = millionths_in(words[at].trim_suffix(".")) else continue
    (whole, fraction) = words[at - 1].cut('.')
    decimals = fraction else ""
    digits = "{whole}{decimals}".to_int() else continue
    amounts.push(digits * (size / Int(10).pow(decimals.size)))
  }

  amounts
}
