// The lemmas that show how a tag's text is read back.
part of tags

proof fn one_more_range(earlier: [u8], first: Int, last: Int) {
  require (earlier.last() else ',') == ','
  require Int.min_value() <= first <= last <= Int.max_value()
  claim every number: Int {
    ranges_name(earlier + signed_decimal(first), number)
      == (ranges_name(earlier, number) or number == first)
  }

  claim every number: Int {
    ranges_name(earlier + signed_decimal(first) + "–" + signed_decimal(last), number)
      == (ranges_name(earlier, number) or first <= number <= last)
  }

  follows_a_comma(earlier, signed_decimal(first))
  follows_a_comma(earlier, signed_decimal(first) + "–" + signed_decimal(last))
}

proof fn follows_a_comma(earlier: [u8], range: [u8]) {
  require (earlier.last() else ',') == ',' and not range.has(',')
  claim every number: Int {
    ranges_name(earlier + range, number)
      == (ranges_name(earlier, number) or range_names(range, number))
  }
}
