// Farms with short tags, whose answers were worked out by hand.
import ../farm/unfolding { Unfolding }
import ../testing/answers { complaint }
import ../testing/farms { one_transformer, with_short_tags }
import ./design { Design }

fn farm(layout: Str) -> Design { Design(with_short_tags(layout)) }

fn tags_in(design: Design, unfolding: Unfolding = Unfolding.folded()) -> Text {
  items = design.items(unfolding, 1000) else panic("the farm is small")
  items.map(item => design.shown_tags(item.card.path)).join(" ")
}

fn full_tags_in(layout: Str) -> Text {
  tags_in(Design(with_short_tags(layout).replace(", short tags", "")))
}

test "a lone transformer is left out of the tags beneath it" {
  design = farm(one_transformer)
  expect design.site.count(:panel) == 624 and design.pieces_that_are(:within) == 657
  expect tags_in(design) == "T1 INV1–2 INV1–2.JB1–3 INV1–2.JB1–3.S1–4 INV1–2.JB1–3.S1–4.P1–26"
  expect full_tags_in(one_transformer)
    == "T1 T1.INV1–2 T1.INV1–2.JB1–3 T1.INV1–2.JB1–3.S1–4 T1.INV1–2.JB1–3.S1–4.P1–26"
}

test "other capitals, or saying it twice, give the same tags" {
  text = with_short_tags(one_transformer)
  other = each(text.replace("short tags", "Short Tags"), "{text}\nsite: short tags")
  expect tags_in(Design(other)) == tags_in(Design(text))
}

test "with nothing alone, the tags are the full ones" {
  layout = "2 x {one_transformer}"
  expect tags_in(farm(layout)) == full_tags_in(layout)
}

test "an exception is written with a full tag, and a mistake asks for one" {
  expect farm("{one_transformer}\nexcept T1.INV2.JB3: 7 strings").site.count(:panel) == 702
  expect complaint(with_short_tags("{one_transformer}\nexcept INV2.JB3: 7 strings"))
    == "4: Begin this tag at the top, as in T1, or indent the line under what it's in."
}

test "lone pieces are left out at any level, and a tag ends with its own piece" {
  design = farm(
    "inverter\n  2 x mppt of string of 26 panels\n  mppt of box of 2 strings of 26 panels\n  mppt"
  )
  expect tags_in(design)
    == "INV1 MPPT1–2 MPPT1–2.S1 MPPT1–2.P1–26 MPPT3 MPPT3.JB1 MPPT3.S1–2 MPPT3.S1–2.P1–26 MPPT4"
  expect tags_in(design, Unfolding.down_to(:panel)).ends_with(" MPPT3.S2.P26 MPPT4")
}

test "a piece is alone, or isn't, once the exceptions are made" {
  expect tags_in(farm("2 x inverter of 2 boxes of 3 strings of 26 panels\nexcept INV2: 1 box"))
    == "INV1 INV1.JB1–2 INV1.JB1–2.S1–3 INV1.JB1–2.S1–3.P1–26 INV2 INV2.JB1 INV2.S1–3 INV2.S1–3.P1–26"
  expect tags_in(farm("inverter of box of 2 strings\nexcept INV1: 2 boxes"))
    == "INV1 JB1–2 JB1–2.S1–2"
}

test "a piece isn't alone beside one of another kind, an empty one or a spare" {
  expect tags_in(farm("inverter\n  box of 2 strings of 26 panels\n  string of 26 panels"))
    == "INV1 JB1 JB1.S1–2 JB1.S1–2.P1–26 S2 S2.P1–26"
  expect tags_in(farm("box of string\nstring")) == "JB1 JB1.S1 S2"
  expect tags_in(farm("inverter\n  mppt of string\n  mppt")) == "INV1 MPPT1 MPPT1.S1 MPPT2"
}

test "a lone piece stays in front of its own kind, if its first piece would have its tag" {
  (layout, tags) = each(
    ("box of 2 boxes of 3 strings", "JB1 JB1.JB1–2 JB1.JB1–2.S1–3"),
    ("box of box of 3 strings", "JB1 JB1.JB1 S1–3"),
    ("box of box of box of string", "JB1 JB1.JB1 JB1.JB1.JB1 S1"),
    ("box\n  box of string\n  string\n  box", "JB1 JB1.JB1 JB1.JB1.S1 S2 JB1.JB3"),
    ("box of box\n  string\n  box", "JB1 JB1.JB1 S1 JB2"),
    ("transformer of 2 inverters of box of 2 boxes", "T1 INV1–2 INV1–2.JB1 INV1–2.JB1.JB1–2"),
    ("transformer of 4 transformers of inverter of box", "T1 T1.T1–4 T1.T1–4.INV1 T1.T1–4.JB1"),
  )
  expect tags_in(farm(layout)) == tags
}

test "a lone piece is left out of its own kind's tags, if none of those would be its own" {
  expect tags_in(farm("box\n  string\n  2 boxes of string")) == "JB1 S1 JB2–3 JB2–3.S1"
  expect tags_in(farm("transformer\n  inverter\n  transformer")) == "T1 INV1 T2"
}
