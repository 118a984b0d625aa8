import ./outline { Count }

fn entry(count: Count, kind: Kind, take parts: List<Entry>, model: Str = "") -> Entry {
  Entry { line: count, count, kind, model, parts }
}

fn strings(count: Count, panels: Count, model: Str = "A") -> Entry {
  entry(count, :string, [entry(panels, :panel, [], model)])
}

fn numbers(take parts: List<Entry>) -> List<List<Int>> {
  fold(entry(1, :site, parts)).groups.map(group => group.numbers)
}

test "identical branches fold, even with another between them" {
  expect numbers([strings(2, 26), strings(1, 24), strings(1, 26)]) == [[1, 2, 4], [3]]
}

test "a difference at the very bottom keeps branches apart" {
  boxes: List<Entry> = [
    entry(1, :box, [strings(4, 26)]),
    entry(1, :box, [strings(4, 26, model: "B")]),
  ]
  expect numbers(boxes) == [[1], [2]]
}

test "branches fold however their counts were split over lines" {
  split = entry(1, :box, [strings(1, 26), strings(3, 26)])
  expect numbers([entry(1, :box, [strings(4, 26)]), split]) == [[1, 2]]
}

test "boxes whose short rows have different numbers stay apart" {
  short_first = entry(1, :box, [strings(1, 24), strings(3, 26)])
  short_last = entry(1, :box, [strings(3, 26), strings(1, 24)])
  expect numbers([short_first, short_last]) == [[1], [2]]
}
