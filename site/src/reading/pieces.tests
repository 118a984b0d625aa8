import ../testing/answers { complaint, meaning, outline_of }

test "a piece can be written in several ways" {
  line = each("2 x string of 3 x A", "2 Strings OF 3 A panels", "2× string\n\t3x panel A")
  expect outline_of("{line}\npanel A: voc 1 V") == "2S(3P=A)"
}

test "an MPPT is written as any other kind is" {
  line = each("2 x mppt T", "2 T MPPTs", "2 Mppts T", "2 x T")
  expect outline_of("inverter of {line}\n  box\n  string\nmppt T:") == "1INV(2MPPT=T(1JB 1S))"
  expect outline_of("inverter\n  3 mppts\n  except mppt2: use T") == "1INV(1MPPT 1MPPT=T 1MPPT)"
}

test "the rest of a count isn't taken for a model's name" {
  expect complaint("box of {each("4x16", "2O", "1e3", "10k")} strings of 26 panels")
    == "1: Give one whole count, with a space after it."
}

test "a count can still touch its sign, its kind or a model that has figures" {
  line = each("2x A panels", "2A panels", "2A", "2panels A")
  expect outline_of("string of {line}\npanel A: voc 1 V") == "1S(2P=A)"
}

const count_keys = "0127xX×Oek.,-+*/"

test "a word that's read as a count is that number, with at most a times sign" (keys: [u8; 3]) {
  var word = "2"
  for key in keys {
    word.push_char(count_keys.char_list()[key % count_keys.char_count()])
    for rest in ["strings", "x string", "A strings", "string A"] {
      (site, _) = meaning("{word} {rest}") else continue
      expect ["", "x", "X", "×"].any(sign => word == "{site.parts[0].count}{sign}")
    }
  }
}

test "an exception that's badly written is told which part to mend" {
  farm = "3 boxes of 2 strings"
  expect complaint("{farm}\nexcept JB1 4 strings")
    == "2: An exception has a tag, a colon and a change, as in “except JB3.S16: 24 panels”."
  expect complaint("{farm}\nexcept JB3-1: 4 strings")
    == "2: A tag looks like INV2.JB3.S16, or JB1-2,5 for several."
  expect complaint("{farm}\nexcept JB1: 4")
    == "2: After the colon, give a new count such as “24 panels”, or a model such as “use JB24”."
}
