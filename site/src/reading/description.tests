import ../electrical/figures { Model, the_site }
import ../electrical/units { one }
import ../examples { Example }
import ../farm/kinds { Kind }
import ../testing/answers { complaint, meaning, outline }

test "a piece can be written in several ways" {
  line = each("2 x string of 3 x A", "2 Strings OF 3 A panels", "2× string\n\t3x panel A")
  expect outline("{line}\npanel A: voc 1 V") == "2S(3P=A)"
}

test "any spaces can part “junction” from “box”" {
  gap = each("  ", "\t", "\u{a0}")
  expect outline("2 junction{gap}boxes B") == "2JB=B"
}

test "“junction” is still a model's name, unless “box” follows it" {
  expect outline("box junction of 2 junction strings") == "1JB=junction(2S=junction)"
  expect outline("2 x junction\njunction box\nbox junction:") == "2JB=junction 1JB"
}

test "a mistake after “junction box” is marked on its own words" {
  text = each("junction  box 9x", "junction  box 9x: max 1 A")
  expect read_description(text) fails Mistake { place: Place { line: 1, start: 14, end: 16 }, .. }
}

test "figures can go on over indented lines" {
  description = read_description("site Big Field: cold -5 C\nbox B:\n  max 9 A,\n  max 7 V")
  expect description.settings.name == "Big Field"
  expect description.figures.catalog.get(the_site, :cold) == -5 * one
  expect description.figures.places.get((Model { kind: :box, name: "B" }, :max_voltage))
    == Place { line: 4, start: 2, end: 9 }
}

test "a mistake is reported on its line" {
  expect complaint("box\n  26 panels") == "2: Panels go in a string, as in “string of 26 panels”."
  expect complaint("box of inverter") == "1: The box that this is under can't hold inverters."
  expect complaint("0 boxes") == "1: A count goes from 1 to 9,999."
  expect complaint("99999999999999999999 boxes") == "1: A count goes from 1 to 9,999."
  expect complaint("-3 boxes").starts_with("1: Give a whole count")
  expect complaint("1,000 boxes").starts_with("1: Give a whole count")
  expect complaint("box Big One")
    == "1: A model's name is one word that begins with a letter. Figures follow a colon."
  expect complaint("3 strings except S3: 2 panels") == "1: An exception goes on a line of its own."
  expect complaint("panel A:\nbox A") == "2: A is a model of panel, and not of box."
  expect complaint("box A: max 1 V\nbox A: max 2 V")
    == "2: This figure was already given, on line 1."
  expect complaint("2 boxes\nexcept JB3: use A")
    == "2: There's no JB3, since the numbers there end at 2."
  expect complaint("box of box\nexcept JB1.S1: use A")
    == "2: There's no S1 there, but there is JB1."
  expect complaint("box of string\nexcept S1: use A")
    .starts_with("2: Begin this tag at the top, as in JB1")
  expect complaint("string\nexcept S1: 3 panels")
    == "2: That piece is empty, so it has nothing to repeat."
}

test "an MPPT is written as any other kind is" {
  line = each("2 x mppt T", "2 T MPPTs", "2 Mppts T", "2 x T")
  expect outline("inverter of {line}\n  box\n  string\nmppt T:") == "1INV(2MPPT=T(1JB 1S))"
  expect outline("inverter\n  3 mppts\n  except mppt2: use T") == "1INV(1MPPT 1MPPT=T 1MPPT)"
}

test "“mppt” can't be a model's name, though a longer word or a site's name can have it" {
  name = each("MPPT", "mppt", "Mppts")
  for text in ["box {name}", "box {name}: max 1 A", "except JB1: use {name}\nbox"] {
    expect complaint(text) == "1: “{name}” can't be a model's name."
  }

  expect outline("site {name}\nbox {name}2") == "1JB={name}2"
}

const words: List<Text> = [
  "\n",
  "\n  ",
  "\n    ",
  " of ",
  "3 ",
  "9999 x ",
  "inverter ",
  "mppt ",
  "box ",
  "string ",
  "panel ",
  "site ",
  "é",
  "A",
  ":",
  ",",
  "except ",
  "JB1",
  "S2–3",
  ".",
  "use ",
  "max 5 V",
  "\u{a0}",
  "#",
]

test "no jumble of the language's words makes it panic" (picks: List<u8>) {
  _ = complaint(picks.map(pick => words[pick % words.size]).join(""))
}

// Each sort of line. With its own number in place of N, each says something that no other does.
table Sort    | words: Str {
  inverter    | "2 x inverter"
  mppt        | "2 x mppt"
  box         | "2 x box"
  full_box    | "box of 2 strings of 2 panels"
  string      | "2 x string"
  panel       | "2 x panel"
  refit_box   | "except JB1: use MN"
  refit_row   | "Except S2: use MN"
  resize_row  | "except S1: 1N panels"
  site        | "site PlotN"
  model       | "box MN:"
  rated_model | "string MN: max N V"
  figure      | "max N A"
}

type Indent = Int where 0 <= it <= 3

// A line that's refused is left out, so that the text goes on growing.
test "every line changes the farm or its figures, or else is a mistake" (
  lines: [(Indent, Sort); 40],
) {
  var text = ""
  for number, (indent, sort) in lines {
    longer = "{text}{" ".repeat(indent)}{sort.words.replace("N", "{number}")}\n"
    before = read_description(text)
    after = read_description(longer) catch _ { continue }
    expect Description { ..after, lines: before.lines } != before
    text = longer
  }
}

// Each place where a kind can be named, or mustn't be, with K for its name.
table Mention | words: Str {
  alone       | "K"
  counted     | "inverter of 2 x K of string"
  modeled     | "2 K Big"
  after_model | "2 x Big K"
  in_string   | "string\n  2 K"
  new_count   | "inverter of box\nexcept INV1: 3 K"
  figures     | "K: max 5 A"
  model_sheet | "K Big:\n  max 5 A\n2 x Big"
  as_model    | "box\nexcept JB1: use K"
}

test "whatever the page calls a kind of equipment is read as that kind" (capitals: [Bool; 8]) {
  for kind in Kind.all.filter(it => it != :site) {
    titles = "{kind.title}{kind.plural.trim_prefix(kind.name)}"
    for called in [kind.name, kind.plural, kind.title, titles] {
      var typed = ""
      for at, letter in called.char_list() {
        typed.add(
          if capitals[at % 8] { "{letter}".upper_ascii() } else { "{letter}".lower_ascii() }
        )
      }

      for mention in Mention.all {
        expect meaning(mention.words.replace("K", typed))
          == meaning(mention.words.replace("K", kind.name))
      }
    }
  }
}

test "a coefficient is accepted from −1 to −0.05 %/°C, and anything else is told that range" {
  word = each("voc-temp", "vmp-temp")
  for number in ["-1", "-0.999999", "-0.25", "-0.050001", "-0.05"] {
    expect complaint("panel: {word} {number} %/C") == ""
  }

  for number in ["-25", "-1.000001", "-0.049999", "-0.0025", "-0", "0", "0.05", "0.25"] {
    expect complaint("panel: {word} {number} %/C") == "1: “{word}” goes from −1 %/°C to −0.05 %/°C."
  }
}

table Reading | form: Str {
  voc         | "voc N V"
  vmp         | "vmp N V"
  isc         | "isc N A"
  imp         | "imp N A"
  max         | "max N V"
}

table Level | number: Str {
  under     | "39.999999"
  level     | "40"
  over      | "40.000001"
}

// What a figure can come after, with M for its model.
table Lead | words: Str {
  heading  | "\npanel M: "
  indent   | "\n  "
  comma    | ", "
}

// A figure that's refused is left out, so that the text goes on growing.
test "a figure is refused just if it puts its own model's Vmp over Voc, or Imp over Isc" (
  figures: [(Bool, Lead, Reading, Level); 16],
) {
  var text = "panel: power 1 W", model = "", given = Map<(Text, Reading), Level>()
  for (is_named, lead, reading, level) in figures {
    owner = if lead != :heading { copy model } else if is_named { "B" } else { "" }
    if given.has((owner, reading)) { continue }
    var after = copy given
    after[(owner, reading)] = level
    before = "{text}{lead.words.replace("M", owner)}"
    longer = "{before}{reading.form.replace("N", level.number)}"
    clash = [(Reading.vmp, Reading.voc), (Reading.imp, Reading.isc)].first_where(((low, high)) => {
      after.get((owner, low)) is some(a) and after.get((owner, high)) is some(b) and Int(a) > Int(b)
    })

    _ = read_description(longer) catch mistake {
      expect clash is some((low, high))
        and mistake.message.contains("“{low.name}”")
        and mistake.message.contains("“{high.name}”")
      expect mistake.place.offsets_in(longer) == (before.size, longer.size)
      continue
    }

    expect clash is none
    (text, model, given) = (longer, owner, after)
  }
}

test "a site's figures aren't taken for its name when the colon is left out" {
  expect complaint("box\nsite Red Mesa cold -18 C, hot 75 C")
    == "2: Put a colon between the site's name and its figures."
  expect complaint("box\nsite Red Mesa cold -18 C, hot 75 C, margin 25 %")
    == "2: Figures go after the colon, as in “site Fen: margin 25 %”. A site's name can't have a %, or “margin” and then a number."
}

test "a site's name can have numbers, commas and a figure's word" {
  name = each("Hot Springs 2", "Cold Ash, Phase 3", "Upshot 25", "Mesa 250 MW", "Top 40", "Clip 2")
  expect read_description("site {name}").settings.name == name
  expect read_description("site Hot 100:").settings.name == "Hot 100"
}

// What a site's name can be made of, and what can come between two of those.
const name_parts: List<Text> = [
  "margin", "Margin", "MARGIN", "25", "12.5", "0", "%", "Fen", "Marginal", "Submargin", "Émargin",
]

const name_gaps: List<Text> = [" ", ", ", "\t", "\u{a0}", " = ", " -", " (", " ."]

test "a site's name is a mistake just if it has a %, or “margin” and then a number" {
  (first_gap, second_gap) = (name_gaps[each(0..8)], name_gaps[each(0..8)])
  for first in name_parts {
    for second in name_parts {
      for third in name_parts {
        name = "{first}{first_gap}{second}{second_gap}{third}"
        has_margin = name.has('%')
          or [(first, second), (second, third)].any(
            ((word, next)) => word.lower_ascii() == "margin" and next.to_float() is not none
          )
        for ending in ["", ":", ": cold -15 C", "\n  cold -15 C", ":\nsite Fen"] {
          said = complaint("box\nsite {name}{ending}")
          expect if has_margin {
            said.starts_with("2: Figures go after the colon")
          } else {
            said == ""
          }
        }
      }
    }
  }
}

test "wherever the site's colon is put, its margin is counted or else the line is a mistake" {
  margin = each("margin 25 %", "Margin 25%", "margin 25", "margin25", "25 % margin", "+25%")
  line = each("site Fen, M, cold -15 C", "site Fen cold -15 C, M", "site M").replace("M", margin)
  for at in 0..=line.size {
    (_, catalog) = meaning("{line[..at]}:{line[at..]}") else continue
    expect catalog.get(the_site, :margin) == 25 * one
  }
}

test "a colon or a comma that's left out or mistyped is a mistake, or else loses nothing" {
  for example in Example.all {
    text = example.source
    for at, byte in text.bytes {
      if byte is not ':' | ',' { continue }
      for slip in ["", ",", ":", ";", ".", " -"] {
        mistyped = meaning("{text[..at]}{slip}{text[at + 1..]}") else continue
        expect mistyped == meaning(text)
      }
    }
  }
}

test "the rest of a count isn't taken for a model's name" {
  expect complaint("box of {each("4x16", "2O", "1e3", "10k")} strings of 26 panels")
    == "1: Give one whole count, with a space after it."
}

test "a count can still touch its sign, its kind or a model that has figures" {
  line = each("2x A panels", "2A panels", "2A", "2panels A")
  expect outline("string of {line}\npanel A: voc 1 V") == "1S(2P=A)"
}

const count_keys = "0127xX×Oek.,-+*/"

test "a word that's read as a count is that number, with at most a times sign" (keys: [u8; 3]) {
  var word = "2"
  for key in keys {
    word.push_char(count_keys.char_list()[key % count_keys.char_count()])
    for rest in ["strings", "x string", "A strings", "string A"] {
      (site, _) = meaning("{word} {rest}") else continue
      expect ["", "x", "X", "×"].any(sign => word == "{site.parts[0].count}{sign}")
    }
  }
}

test "each place leads back to its own words, whatever comes before them" {
  (start, ending, blank) =
    (each("", "\u{feff}", "\u{feff}#é\n"), each("\n", "\r\n"), each(" ", "\u{a0}"))
  text = "{start}site Pré:{blank}cold -5 C{ending}box{ending}{blank}2 × string"
  description = read_description(text)
  found = (description.figures.places.values() + description.lines.values()).map(place => {
    (from, to) = place.offsets_in(text)
    text.bytes[from..to].utf8_lossy()
  })

  expect found == ["cold -5 C", "site Pré:{blank}cold -5 C", "box", "2 × string"]
}

// Names in one row differ only in capitals. Those in the first two rows look like counts.
const spellings: List<List<Text>> = [
  ["x16", "X16"], ["x0"], ["x16a", "X16A"], ["xx1"], ["x-1"], ["JB16", "jb16", "Jb16"],
  ["Sölar", "SÖLAR"], ["Solar"],
]

// Each way to give a string a model, with N for its name.
const namings: List<Text> = [
  "string N",
  "4 x N strings",
  "box of 2 x string N of panel",
  "string\nexcept S1: use N",
  "box of string\n  except S1: use N",
]

fn first_string(entry: Entry) -> Entry {
  if entry.kind == :string { entry } else { first_string(entry.parts[0]) }
}

test "a name with no figures is a mistake just if it's like a count or a model of its kind" {
  names = spellings.flat_map(row => row)
  for (kind, rated) in names.flat_map(name => [(Kind.string, name), (Kind.box, name)]) {
    for row, alike in spellings {
      for name in alike {
        if name == rated and kind != :string { continue }
        is_like_count = name != rated and row < 2
        is_like_model = name != rated and kind == :string and alike.has(rated)
        for naming in namings {
          layout = naming.replace("N", name)
          text = "{layout}\n{kind.name} {rated}: max 9 A"
          said = complaint(text)
          expect said.contains("count goes first") == is_like_count
          expect said.contains("but {rated} does") == is_like_model
          if is_like_count or is_like_model {
            expect said.starts_with("{layout.lines().size}: ")
          } else {
            expect first_string(read_description(text).site).model == name
          }
        }
      }
    }
  }
}

test "a model's name in the wrong capitals is pointed out, even with no kind beside it" {
  expect complaint("string of 26 x aurora\npanel Aurora: isc 9 A")
    == "1: aurora has no figures, but Aurora does. Use the same capitals."
}

test "“short tags” can be anywhere among the site's figures, in any capitals, and said twice" {
  typed = each("short tags", "Short Tags", "SHORT \t tags", "short\u{a0}tags")
  text = each(
    "site Fen Road: cold -10 C, W",
    "site Fen Road: W, cold -10 C, W",
    "site Fen Road\n  cold -10 C\n  W",
    "site: W\nbox\nsite Fen Road: cold -10 C, W",
  )
  description = read_description(text.replace("W", typed))
  expect description.settings.has_short_tags and description.settings.name == "Fen Road"
  expect description.figures.catalog == read_description("site: cold -10 C").figures.catalog
}

test "“short tags” is a mistake among the figures of anything but the site" {
  for kind in Kind.all.filter(it => it != :site) {
    for figures in [": short tags", " Big: Short Tags", ":\n  short tags"] {
      text = "site: short tags\n{kind.name}{figures}"
      expect complaint(text) == "{text.lines().size}: “short tags” goes among the site's figures."
    }
  }
}

test "nothing else asks for short tags" {
  for typed in ["short", "tags", "short tag", "shorttags", "short tags 5", "short tags cold 1 C"] {
    expect complaint("site: {typed}").starts_with("1: Site figures begin with")
  }

  for text in ["site: cold 1 C", "site: # short tags", "site Short Tags", "site Short Tags:"] {
    expect not read_description(text).settings.has_short_tags
  }
}

test "mistakes of a # are reported first, then of indenting, then of figures, then of the layout" {
  lines: List<Text> = ["bx", "box B: max 5", "box", "    box", "  box", "string #10"]
  expect complaint(lines.join("\n")).starts_with("6: A # can't go straight before a number.")
  expect complaint(lines[..5].join("\n")) == "5: This line doesn't line up with any above it."
  expect complaint(lines[..2].join("\n")) == "2: Give this figure's unit as V, A or inputs."
  expect complaint(lines[0]).starts_with("1: Give a whole count")
}

test "an exception that's badly written is told which part to mend" {
  farm = "3 boxes of 2 strings"
  expect complaint("{farm}\nexcept JB1 4 strings")
    == "2: An exception has a tag, a colon and a change, as in “except JB3.S16: 24 panels”."
  expect complaint("{farm}\nexcept JB3-1: 4 strings")
    == "2: A tag looks like INV2.JB3.S16, or JB1-2,5 for several."
  expect complaint("{farm}\nexcept JB1: 4")
    == "2: After the colon, give a new count such as “24 panels”, or a model such as “use JB24”."
}

test "a line of figures is at the left margin, and begins with a kind" {
  farm = "3 boxes of 2 strings"
  expect complaint("{farm}\n  box: max 100 A")
    == "2: Figures go on a line of their own, at the left margin."
  expect complaint("{farm}\nJB16: max 100 A")
    == "2: Figures go on a line of their own that begins with a kind, as in “box JB16: max 315 A”."
}

test "a site's name that reads as a temperature needs its colon, unless it's one word" {
  expect complaint("site Old Name: cold -15 C\nsite Hot 100\nbox")
    == "2: Put a colon between the site's name and its figures."
  name = each("Hot100", "cold5 Farm")
  expect read_description("site {name}").settings.name == name
}
