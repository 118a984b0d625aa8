// The cautions for "min", "top" and "clip", with answers that were worked out by hand.
import ../electrical/units { one }
import ../testing/answers { findings, totals }
import ../testing/farms { with_mppt_figures }
import ./design { Design }

const three_mppts = """
  inverter
    mppt of 2 strings of 26 panels
    mppt of string of 20 panels
    mppt
  """

test "strings outside an MPPT's working range get cautions, and change no verdict" {
  text = with_mppt_figures("{three_mppts}\nmppt: min 750 V, top 1100 V, clip 15 A")
  expect totals(text) == "72 panels, 79 within"
  expect findings(text) == [
    "Caution, 1 MPPT at INV1.MPPT1: A string works at 1,144 V when it's cold, above the top of 1,100 V. The working current is 20 A, and is clipped at 15 A.",
    "Caution, 1 MPPT at INV1.MPPT2: A string falls to 720 V when it's hot, below the minimum of 750 V.",
  ]
}

test "a load may equal its working range, and a figure that's missing is named" {
  text = with_mppt_figures("{three_mppts}\nmppt: min 720 V, top 1144 V, clip 20 A")
  expect findings(text) == []

  without_imp = text.replace(", imp 10 A", "")
  expect totals(without_imp) == "72 panels, 79 within"
  expect findings(without_imp) == [
    "Caution, 2 MPPTs at INV1.MPPT1 INV1.MPPT2: Clipping is unchecked, since that needs “imp” for the panel.",
  ]
  expect findings(text.replace("cold -15 C, ", ""))[0]
    == "Caution, 2 MPPTs at INV1.MPPT1 INV1.MPPT2: The top voltage is unchecked, since that needs “cold” for the site."
}

test "a load that's only just outside the working range is seen to be" {
  expect findings(with_mppt_figures("{three_mppts}\nmppt: top 1143.99 V, clip 19.999999 A")) == [
    "Caution, 1 MPPT at INV1.MPPT1: A string works at 1,144 V when it's cold, above the top of 1,143.99 V. The working current is 20 A, and is clipped at 19.999999 A.",
  ]
  text = with_mppt_figures("{three_mppts}\nmppt: clip 20 A").replace("imp 10 A", "imp 10.001 A")
  expect findings(text)
    == ["Caution, 1 MPPT at INV1.MPPT1: The working current is 20.002 A, and is clipped at 20 A."]
}

test "an inverter has a working range too, which its MPPTs don't borrow" {
  text = with_mppt_figures("inverter\n  3 strings of 26 panels\ninverter: max 2 mppts, clip 25 A")
  expect totals(text) == "78 panels, 82 within"
  expect Design(text).folded[0].cautions == [:no_mppts, :past_edge(:clip, 30 * one, 25 * one)]

  shared = Design(with_mppt_figures("{three_mppts}\ninverter: min 750 V, top 1100 V, clip 15 A"))
  expect shared.folded.flat_map(item => item.cautions) == shared.folded[0].cautions
  expect shared.folded[0].cautions == [
    :past_edge(:min, 720 * one, 750 * one),
    :past_edge(:top, 1144 * one, 1100 * one),
    :past_edge(:clip, 30 * one, 15 * one),
  ]
}

test "each figure of a working range names the first figure that it lacks" {
  text = """
    inverter of mppt of 2 strings of 26 x A
    panel A: vmp 40 V
    mppt: min 500 V, top 1300 V, clip 30 A
    """
  expect findings(text)[0]
    == "Caution, 1 MPPT at INV1.MPPT1: The minimum voltage is unchecked, since that needs “vmp-temp” for A. The top voltage is unchecked, since that needs “vmp-temp” for A. Clipping is unchecked, since that needs “imp” for A."
  expect findings("{text}\npanel A: vmp-temp -0.25 %/C, imp 16 A\nsite: cold -15 C")[0]
    == "Caution, 1 MPPT at INV1.MPPT1: The minimum voltage is unchecked, since that needs “hot” for the site. The working current is 32 A, and is clipped at 30 A."
}
