// Three boxes, each with four strings of ten panels.
fn even_site() -> Entry {
  panels = Entry { line: 3, count: 10, kind: :panel, model: "" }
  strings = Entry { line: 2, count: 4, kind: :string, model: "", parts: [panels] }
  boxes = Entry { line: 1, count: 3, kind: :box, model: "", parts: [strings] }
  Entry { line: 0, count: 1, kind: :site, model: "", parts: [boxes] }
}

fn sketch(parts: [Entry]) -> Text {
  parts
    .map(
      part => "{part.count}{part.model}"
        + (if part.kind == :panel { "" } else { "({sketch(part.parts)})" })
    )
    .join(" ")
}

fn after(
  take boxes: List<Int>,
  take strings: List<Int>,
  take change: Change,
  most_copies: Int = 100,
) -> Text {
  target: List<Step> = [
    Step { kind: :box, numbers: boxes },
    Step { kind: :string, numbers: strings },
  ]
  var site = even_site(), room = most_copies
  Exception { line: 9, target, change }.apply(edit site, edit room)
  sketch(site.parts)
}

test "one short row leaves every other row as it was" {
  expect after([2], [4], :resize(8, :panel)) == "1(4(10)) 1(3(10) 1(8)) 1(4(10))"
}

test "an exception can pick several pieces at each level" {
  expect after([1, 2], [1, 3], :resize(12, :panel)) == "2(1(12) 1(10) 1(12) 1(10)) 1(4(10))"
}

test "a string can be emptied, or given another model" {
  expect after([1, 2, 3], [1], :resize(0, :panel)) == "3(1() 3(10))"
  expect after([1, 2, 3], [2], :refit("Thick")) == "3(1(10) 1Thick(10) 2(10))"
}

test "an exception that doesn't fit is refused" {
  expect after([4], [1], :resize(8, :panel)) fails Misfit.no_such_number(:box, 4, 3)
  expect after([1], [0], :resize(8, :panel)) fails Misfit.no_such_number(:string, 0, 4)
  expect after([1], [1], :resize(8, :box)) fails Misfit.holds_other_kind(:string, :panel)
  expect after([2], [2], :resize(8, :panel), most_copies: 9) fails Misfit.too_many_variants
}
