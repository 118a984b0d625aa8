import ../farm/folding { fold }
import ../farm/kinds { Kind }
import ../farm/outline { Count, Entry }
import ../testing/answers { findings, totals }
import ../testing/farms { with_box_figures }
import ./figures { Model, the_site }
import ./units { one }

const panel = Model { kind: :panel, name: "" }

fn with_strings(kind: Kind, lengths: [Count]) -> Piece {
  parts = lengths.map(count => {
    panels = Entry { line: 1, count, kind: :panel, model: "" }
    Entry { line: 1, count: 1, kind: :string, model: "", parts: [panels] }
  })

  fold(Entry { line: 1, count: 1, kind, model: "", parts })
}

test "strings in a box may differ by a twentieth" {
  var catalog = Catalog {}
  catalog.figures[(panel, :voc)] = 10 * one
  expect cautions_of(with_strings(:box, [20, 19]), catalog) == []
  expect cautions_of(with_strings(:box, [19, 18]), catalog)
    == [:uneven_strings(180 * one, 190 * one)]
  expect cautions_of(with_strings(:inverter, [19, 18]), catalog) == []
}

test "on a hot day, the shortest string has to reach the inverter's minimum" {
  var catalog = Catalog {}
  catalog.figures[(Model { kind: :inverter, name: "" }, :min_voltage)] = 640 * one
  catalog.figures[(panel, :vmp)] = 40 * one
  catalog.figures[(panel, :vmp_temp)] = -400_000
  expect cautions_of(with_strings(:inverter, [20]), catalog)
    == [:edge_unchecked(:min, Gap { model: the_site, figure: :hot })]

  catalog.figures[(the_site, :hot)] = 75 * one
  expect cautions_of(with_strings(:inverter, [26, 20]), catalog) == []
  expect cautions_of(with_strings(:inverter, [26, 19]), catalog)
    == [:past_edge(:min, 608 * one, 640 * one)]
  expect cautions_of(with_strings(:inverter, []), catalog) == []
}

test "a string with no panels gets a caution, and keeps its verdict" {
  layout = "box of 4 strings of 26 panels\nexcept JB1: 6 strings\nexcept JB1.S5-6: 0 panels"
  expect totals(with_box_figures(layout)) == "104 panels, 111 within"
  expect findings(with_box_figures(layout))
    == ["Caution, 2 strings at JB1.S5–6: There are no panels in this string."]
}
