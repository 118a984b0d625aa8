import ../testing/answers { complaint, outline_of, totals }
import ../testing/farms { with_box_figures }

test "an exception at the margin takes a whole tag" {
  expect outline_of("2 boxes of 3 strings of 9 panels\nexcept jb2.s1,3: 8 panels")
    == "1JB(3S(9P)) 1JB(1S(8P) 1S(9P) 1S(8P))"
  expect outline_of("3 boxes of 3 strings of 9 panels\nexcept JB2–3: use Big")
    == "1JB(3S(9P)) 2JB=Big(3S(9P))"
}

test "an indented exception applies in every copy of what it's under" {
  indent = each("  ", "    ")
  expect outline_of("2 boxes\n  3 strings of 9 panels\n{indent}except S3: 8 panels")
    == "2JB(2S(9P) 1S(8P))"
}

test "an outer exception overrides an inner one, and a later one an earlier" {
  text = "except JB1.S2: 5 panels\nexcept JB1.S2: 7 panels\nbox of 2 strings of 9 panels\n  except S2: 8 panels"
  expect outline_of(text) == "1JB(1S(9P) 1S(7P))"
}

test "an exception doesn't change a string outside the box that it's under" {
  layout = "inverter\n  2 strings of 20 panels\n  box\n    box of 3 strings of 20 panels"
  expect complaint(with_box_figures("{layout}\n    except S1: 28 panels"))
    == "5: The line that this is under holds no strings directly. Give a fuller tag, or move the exception."
  expect totals(
    with_box_figures("{layout}\n    except {each("JB1.S1", "INV1.JB3.JB1.S1")}: 28 panels")
  ) == "108 panels, 31 overloaded, 1 unchecked, 84 within"
  expect totals(with_box_figures("3 strings of 20 panels\n  except S3: 18 panels"))
    == "58 panels, 61 within"
}

test "a count of none is a mistake where that kind could never be" {
  expect complaint("string of 26 panels\nexcept S1.P25-26: 0 panels")
    == "2: That panel can't hold panels. Give the tag of the piece that they're in."
}

test "an MPPT goes only directly in an inverter, and holds only strings and boxes" {
  for above in [
    "",
    "transformer of ",
    "inverter of box of ",
    "inverter of mppt of ",
    "string of ",
  ] {
    expect complaint("{above}mppt of 2 strings")
      == "1: MPPTs go directly in an inverter, as in “inverter of 12 mppts”."
  }

  expect complaint("inverter of mppt of 26 panels")
    == "1: Panels go in a string, as in “string of 26 panels”."
  expect complaint("inverter of mppt of inverter")
    == "1: The mppt that this is under can't hold inverters."
}

test "an inverter that has an MPPT holds only MPPTs" {
  advice =
    "An inverter that has an MPPT holds only MPPTs. Put each of its strings and boxes under one."
  (mppt, other) = ("mppt of 2 strings of 26 panels", each("string of 26 panels", "box"))
  expect complaint("inverter\n  {mppt}\n  {other}") == "3: {advice}"
  expect complaint("inverter\n  {other}\n  {mppt}") == "3: {advice}"
  expect complaint("2 x inverter\n  12 x {mppt}\nexcept INV1: 20 strings")
    == "3: That inverter holds mppts, so this count doesn't fit it."
  expect complaint("inverter of {other}\nexcept INV1: 2 mppts")
    .starts_with("2: That inverter holds")
}

test "a farm that's too large or too deep is refused" {
  expect complaint("9999 boxes of 9999 boxes").starts_with("1: That makes more than 20,000,000")
  expect complaint("9999 boxes\nbox") == "2: One site can't hold more than 9,999 pieces."
  expect complaint("box of ".repeat(500) + "box") == "1: This is nested too deeply."
}
