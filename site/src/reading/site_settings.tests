import ../electrical/figures { the_site }
import ../electrical/units { one }
import ../farm/kinds { Kind }
import ../testing/answers { complaint, findings, meaning }
import ../testing/farms { box_farm }
import ./description { read_description }

test "a site's figures aren't taken for its name when the colon is left out" {
  expect complaint("box\nsite Red Mesa cold -18 C, hot 75 C")
    == "2: Put a colon between the site's name and its figures."
  expect complaint("box\nsite Red Mesa cold -18 C, hot 75 C, margin 25 %")
    == "2: Figures go after the colon, as in “site Fen: margin 25 %”. A site's name can't have a %, or “margin” and then a number."
}

test "a site's name can have numbers, commas and a figure's word" {
  name = each("Hot Springs 2", "Cold Ash, Phase 3", "Upshot 25", "Mesa 250 MW", "Top 40", "Clip 2")
  expect read_description("site {name}").settings.name == name
  expect read_description("site Hot 100:").settings.name == "Hot 100"
}

test "a site's name that reads as a temperature needs its colon, unless it's one word" {
  expect complaint("site Old Name: cold -15 C\nsite Hot 100\nbox")
    == "2: Put a colon between the site's name and its figures."
  name = each("Hot100", "cold5 Farm")
  expect read_description("site {name}").settings.name == name
}

test "a margin doesn't vanish into the site's name" {
  site = each(
    "site Fen, margin 25 %: cold -15 C",
    "site Fen, Margin 25: cold -15 C",
    "site Fen 25 % margin\n  cold -15 C",
  )
  expect complaint(box_farm(site)).starts_with("1: Figures go after the colon")
}

test "a margin after the colon counts, whatever the site is called" {
  name = each("Fen", "Margin Lane 2", "Hot 100", "Fen 50 MW")
  expect findings(box_farm("site {name}: cold -15 C, margin 25 %")) == [
    "Overloaded, 1 box at JB1: Design current is 120 A, which is 20 A over the rating of 100 A.",
  ]
}

// What a site's name can be made of, and what can come between two of those.
const name_parts: List<Text> = [
  "margin", "Margin", "MARGIN", "25", "12.5", "0", "%", "Fen", "Marginal", "Submargin", "Émargin",
]

const name_gaps: List<Text> = [" ", ", ", "\t", "\u{a0}", " = ", " -", " (", " ."]

test "a site's name is a mistake just if it has a %, or “margin” and then a number" {
  (first_gap, second_gap) = (name_gaps[each(0..8)], name_gaps[each(0..8)])
  for first in name_parts {
    for second in name_parts {
      for third in name_parts {
        name = "{first}{first_gap}{second}{second_gap}{third}"
        has_margin = name.has('%')
          or [(first, second), (second, third)].any(
            ((word, next)) => word.lower_ascii() == "margin" and next.to_float() is not none
          )
        for ending in ["", ":", ": cold -15 C", "\n  cold -15 C", ":\nsite Fen"] {
          said = complaint("box\nsite {name}{ending}")
          expect if has_margin {
            said.starts_with("2: Figures go after the colon")
          } else {
            said == ""
          }
        }
      }
    }
  }
}

test "wherever the site's colon is put, its margin is counted or else the line is a mistake" {
  margin = each("margin 25 %", "Margin 25%", "margin 25", "margin25", "25 % margin", "+25%")
  line = each("site Fen, M, cold -15 C", "site Fen cold -15 C, M", "site M").replace("M", margin)
  for at in 0..=line.size {
    (_, catalog) = meaning("{line[..at]}:{line[at..]}") else continue
    expect catalog.get(the_site, :margin) == 25 * one
  }
}

test "“short tags” can be anywhere among the site's figures, in any capitals, and said twice" {
  typed = each("short tags", "Short Tags", "SHORT \t tags", "short\u{a0}tags")
  text = each(
    "site Fen Road: cold -10 C, W",
    "site Fen Road: W, cold -10 C, W",
    "site Fen Road\n  cold -10 C\n  W",
    "site: W\nbox\nsite Fen Road: cold -10 C, W",
  )
  description = read_description(text.replace("W", typed))
  expect description.settings.has_short_tags and description.settings.name == "Fen Road"
  expect description.figures.catalog == read_description("site: cold -10 C").figures.catalog
}

test "“short tags” is a mistake among the figures of anything but the site" {
  for kind in Kind.all.filter(it => it != :site) {
    for figures in [": short tags", " Big: Short Tags", ":\n  short tags"] {
      text = "site: short tags\n{kind.name}{figures}"
      expect complaint(text) == "{text.lines().size}: “short tags” goes among the site's figures."
    }
  }
}

test "nothing else asks for short tags" {
  for typed in ["short", "tags", "short tag", "shorttags", "short tags 5", "short tags cold 1 C"] {
    expect complaint("site: {typed}").starts_with("1: Site figures begin with")
  }

  for text in ["site: cold 1 C", "site: # short tags", "site Short Tags", "site Short Tags:"] {
    expect not read_description(text).settings.has_short_tags
  }
}
