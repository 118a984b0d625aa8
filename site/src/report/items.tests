// Compares the whole path from text to verdicts with a plain model, which lists every piece.
import ../electrical/units { one }
import ../farm/kinds { Kind }
import ../farm/unfolding { Unfolding }
import ./design { Design }

type Few = Int where 1 <= it <= 3
type Length = Int where 1 <= it <= 5

data OddRow { inverter: Few, box: Few, string: Few, panels: Length }

// A panel gives 110 V on the cold morning, and a string 12 A with its margin.
const datasheets = """
  site: cold -25 C, margin 20 %
  panel: voc 100 V, voc-temp -0.2 %/C, isc 10 A, max 440 V
  box: max 330 V, max 36 A
  inverter: max 440 V, max 108 A
  """

data Expected { address: List<Int>, volts: Int, amps: Int?, panels: Int, verdict: Verdict }

fn judged(volts: Int, most_volts: Int) -> Verdict {
  if volts > most_volts { :overloaded } else { :within }
}

fn plain_model(lengths: Map<(Int, Int, Int), Int>) -> List<Expected> {
  var expected = List<Expected>(), beneath = Map<List<Int>, List<Int>>()
  for (inverter, box, string), panels in lengths {
    volts = panels * 110
    expected.push(Expected {
      address: [inverter, box, string],
      volts,
      amps: 12,
      panels,
      verdict: :unchecked,
    })

    for panel in 1..=panels {
      expected.push(Expected {
        address: [inverter, box, string, panel],
        volts,
        amps: none,
        panels: 1,
        verdict: judged(volts, 440),
      })
    }

    beneath.get_or_insert([inverter], []).push(panels)
    beneath.get_or_insert([inverter, box], []).push(panels)
  }

  for address, strings in beneath {
    volts = (strings.max() else 0) * 110
    verdict = judged(volts, if address.size == 1 { 440 } else { 330 })
    expected.push(Expected {
      address: copy address,
      volts,
      amps: strings.size * 12,
      panels: strings.sum(),
      verdict,
    })
  }

  expected
}

test "every piece is on just one card, with the model's loads and verdict" (
  odd_rows: List<OddRow>,
  depth: Kind,
  toggles: [u8; 3],
) {
  set_time_limit(120s)
  var text = "{datasheets}\n3 inverters of 3 boxes of 3 strings of 3 panels"
  var lengths = Map<(Int, Int, Int), Int>()
  for index in 0..27 {
    lengths[(index / 9 + 1, index / 3 % 3 + 1, index % 3 + 1)] = 3
  }

  for row in odd_rows {
    text.add("\nexcept INV{row.inverter}.JB{row.box}.S{row.string}: {row.panels} panels")
    lengths[(row.inverter, row.box, row.string)] = row.panels
  }

  design = Design(text)
  var unfolding = Unfolding.down_to(depth)
  for pick in toggles {
    unfolding.toggle(design.folded[pick % design.folded.size].card.group())
  }

  items = design.items(unfolding, 1000) else panic("the farm is small")
  model = plain_model(lengths)
  expect items.sum(item => item.card.copies()) == model.size
  expect Set.of(items.map(item => item.card.full_tags())).size == items.size
  for expected in model {
    item = items.first_where(it => it.card.has(expected.address)) else panic("a piece isn't shown")
    expect item.checks[0].load.at_least == expected.volts * one
    expect item.checks.get(1).map(check => check.load.at_least)
      == expected.amps.map(amps => amps * one)
    expect item.card.piece.count(:panel) == expected.panels and item.verdict == expected.verdict
  }
}
