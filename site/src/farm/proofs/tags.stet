// The lemmas that show how a tag's text is read back.
part of tags

proof fn prefix_reads_back(own: Kind, ranges: [u8]) {
  require every byte in ranges { byte is not 'A'..='Z' }
  claim every kind: Kind {
    every number: Int {
      step_names(own.prefix.bytes + ranges, kind, number)
        == (kind == own and ranges_name(ranges, number))
    }
  }

  spec step = own.prefix.bytes + ranges
  prove (step.find_where(byte => byte is not 'A'..='Z') else step.size) == own.prefix.size
}

proof fn one_more_range(earlier: [u8], first: Int, last: Int) {
  require (earlier.last() else ',') == ','
  require Int.min_value() <= first <= last <= Int.max_value()
  claim every number: Int {
    ranges_name(earlier + signed_decimal(first), number)
      == (ranges_name(earlier, number) or number == first)
  }

  claim every number: Int {
    ranges_name(earlier + signed_decimal(first) + "–" + signed_decimal(last), number)
      == (ranges_name(earlier, number) or first <= number <= last)
  }

  range_reads_back(first, last)
  follows_a_comma(earlier, signed_decimal(first))
  follows_a_comma(earlier, signed_decimal(first) + "–" + signed_decimal(last))
}

proof fn range_reads_back(first: Int, last: Int) {
  require Int.min_value() <= first <= last <= Int.max_value()
  claim every number: Int {
    range_names(signed_decimal(first), number) == (number == first)
  }

  claim every number: Int {
    range_names(signed_decimal(first) + "–" + signed_decimal(last), number)
      == (first <= number <= last)
  }

  spec range = signed_decimal(first) + "–" + signed_decimal(last)
  spec dash = signed_decimal(first).size
  prove range.find_where(byte => byte is not '0'..='9' | '-') == dash
  prove appears_at(range, "–", dash)
  prove range[..dash] == signed_decimal(first) and range[dash + 3..] == signed_decimal(last)
}

proof fn follows_a_comma(earlier: [u8], range: [u8]) {
  require (earlier.last() else ',') == ',' and not range.has(',')
  claim every number: Int {
    ranges_name(earlier + range, number)
      == (ranges_name(earlier, number) or range_names(range, number))
  }

  parts_one(range, ',')
  if earlier.size > 0 {
    parts_join(earlier[..earlier.size - 1], ',', range)
    parts_join(earlier[..earlier.size - 1], ',', [])
  }
}
