import ../report/design { Design }
import ../testing/answers { findings, marked, meaning, outline_of, totals }
import ./description { read_description }
import ./phrases { Mistake, Place }

test "any spaces can part “junction” from “box”" {
  gap = each("  ", "\t", "\u{a0}")
  expect outline_of("2 junction{gap}boxes B") == "2JB=B"
}

test "“junction” is still a model's name, unless “box” follows it" {
  expect outline_of("box junction of 2 junction strings") == "1JB=junction(2S=junction)"
  expect outline_of("2 x junction\njunction box\nbox junction:") == "2JB=junction 1JB"
}

test "a mistake after “junction box” is marked on its own words" {
  text = each("junction  box 9x", "junction  box 9x: max 1 A")
  expect read_description(text) fails Mistake { place: Place { line: 1, start: 14, end: 16 }, .. }
}

test "a junction box has no model, and is held to a box's rating" {
  text = "junction box of 3 strings of 3 panels\npanel: isc 10 A\nbox: max 20 A"
  design = Design(text)
  expect totals(text) == "9 panels, 1 overloaded, 12 unchecked"
  expect design.folded[0].card.full_tags() == "JB1" and design.folded[0].card.piece.model == ""
  expect findings(text)[0]
    == "Overloaded, 1 box at JB1: Design current is 30 A, which is 10 A over the rating of 20 A."
  expect marked(text) == ["junction box of 3 strings of 3 panels", "max 20 A"]
}

test "a junction box can have a model, a new count and figures" {
  text = """
    inverter
      2 x junction box JB16 of 3 strings of 3 panels
    except INV1: 3 Junction Boxes
    panel: isc 10 A
    junction box JB16: max 20 A
    """
  design = Design(text)
  expect totals(text) == "27 panels, 3 overloaded, 37 unchecked"
  expect design.folded[1].card.full_tags() == "INV1.JB1–3"
    and design.folded[1].card.piece.model == "JB16"
  expect marked(text) == ["2 x junction box JB16 of 3 strings of 3 panels", "max 20 A"]
}

// Each place where a kind can be named, or mustn't be, with K for its name.
table Mention | words: Str {
  alone       | "K"
  counted     | "inverter of 2 x K of string"
  modeled     | "2 K Big"
  after_model | "2 x Big K"
  in_string   | "string\n  2 K"
  new_count   | "inverter of box\nexcept INV1: 3 K"
  figures     | "K: max 5 A"
  model_sheet | "K Big:\n  max 5 A\n2 x Big"
  as_model    | "box\nexcept JB1: use K"
}

test "whatever the page calls a kind of equipment is read as that kind" (capitals: [Bool; 8]) {
  for kind in Kind.all.filter(it => it != :site) {
    titles = "{kind.title}{kind.plural.trim_prefix(kind.name)}"
    for called in [kind.name, kind.plural, kind.title, titles] {
      var typed = ""
      for at, letter in called.char_list() {
        typed.add(
          if capitals[at % 8] { "{letter}".upper_ascii() } else { "{letter}".lower_ascii() }
        )
      }

      for mention in Mention.all {
        expect meaning(mention.words.replace("K", typed))
          == meaning(mention.words.replace("K", kind.name))
      }
    }
  }
}
