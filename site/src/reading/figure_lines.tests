import ../electrical/units { one }
import ../testing/answers { complaint }
import ./description { read_description }
import ./phrases { Place }

test "figures can go on over indented lines" {
  description = read_description("site Big Field: cold -5 C\nbox B:\n  max 9 A,\n  max 7 V")
  expect description.settings.name == "Big Field"
  expect description.figures.catalog.get(the_site, :cold) == -5 * one
  expect description.figures.places.get((Model { kind: :box, name: "B" }, :max_voltage))
    == Place { line: 4, start: 2, end: 9 }
}

test "a line of figures is at the left margin, and begins with a kind" {
  farm = "3 boxes of 2 strings"
  expect complaint("{farm}\n  box: max 100 A")
    == "2: Figures go on a line of their own, at the left margin."
  expect complaint("{farm}\nJB16: max 100 A")
    == "2: Figures go on a line of their own that begins with a kind, as in “box JB16: max 315 A”."
}
