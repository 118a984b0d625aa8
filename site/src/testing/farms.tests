// Descriptions that several tests use, with figures that are easy to work out by hand.

// Each panel gives 55 V on a cold morning, and each string 12.5 A with its margin.
pub const small_farm = """
  site Plot: cold -15 C, margin 25 %
  panel A: power 400 W, voc 50 V, voc-temp -0.25 %/C, isc 10 A, max 1000 V
  box B: max 600 V, max 40 A
  inverter I: max 600 V, max 100 A
  inverter I
    2 x B
      3 x string of 10 x A
  except INV1.JB2: 4 strings
  """

pub const two_inverters = "2 x inverter\n  12 x mppt of 2 strings of 26 panels"

pub const with_spares = """
  inverter
    8 x mppt of 2 strings of 26 panels
    mppt of box of 2 strings of 26 panels
    3 x MPPT
  """

pub const one_transformer = """
  transformer
    2 x inverter
      3 x box of 4 strings of 26 panels
  """

// The farms below all have these, and each adds its own. A panel's Voc is 55 V at −15 °C.
const usual_figures = """
  panel: voc 50 V, voc-temp -0.25 %/C, max 1500 V
  string: max 1500 V, max 25 A
  box: max 1500 V, max 100 A
  """

// A panel's Vmp is 44 V at −15 °C, and 36 V at 65 °C.
const vmp_figures = "panel: vmp 40 V, vmp-temp -0.25 %/C"

const inverter_ratings = """
  mppt: max 1500 V, max 40 A
  inverter: max 1500 V, max 400 A
  """

// Its box carries 96 A with no margin, and 120 A with one of 25 %.
pub fn box_farm(site_line: Str) -> Text {
  """
    {site_line}
    box of 8 strings of 26 panels
    {usual_figures}
    panel: isc 12 A
    """
}

// There's no margin, so a string's design current is 10 A. Nothing above a box is rated.
pub fn with_box_figures(layout: Str) -> Text {
  """
    {layout}
    {usual_figures}
    {vmp_figures}
    site: cold -15 C, hot 65 C
    panel: isc 10 A
    """
}

// A string's design current is 15 A, and its working current is 10 A.
pub fn with_mppt_figures(layout: Str) -> Text {
  """
    {layout}
    {usual_figures}
    {vmp_figures}
    {inverter_ratings}
    site: cold -15 C, hot 65 C, margin 25 %
    panel: power 400 W, isc 12 A, imp 10 A
    """
}

// A string's design current is 15 A, and every kind is rated.
pub fn with_short_tags(layout: Str) -> Text {
  """
    {layout}
    {usual_figures}
    {inverter_ratings}
    site: cold -15 C, margin 25 %, short tags
    panel: isc 12 A
    inverter: ac 100 kVA
    transformer: max 1 MVA
    """
}
