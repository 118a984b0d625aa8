// What holds of a whole text. Each part of the language has its tests beside its own module.
import ../examples { Example }
import ../testing/answers { complaint, meaning }

test "a mistake is reported on its line" {
  expect complaint("box\n  26 panels") == "2: Panels go in a string, as in “string of 26 panels”."
  expect complaint("box of inverter") == "1: The box that this is under can't hold inverters."
  expect complaint("0 boxes") == "1: A count goes from 1 to 9,999."
  expect complaint("99999999999999999999 boxes") == "1: A count goes from 1 to 9,999."
  expect complaint("-3 boxes").starts_with("1: Give a whole count")
  expect complaint("1,000 boxes").starts_with("1: Give a whole count")
  expect complaint("box Big One")
    == "1: A model's name is one word that begins with a letter. Figures follow a colon."
  expect complaint("3 strings except S3: 2 panels") == "1: An exception goes on a line of its own."
  expect complaint("panel A:\nbox A") == "2: A is a model of panel, and not of box."
  expect complaint("box A: max 1 V\nbox A: max 2 V")
    == "2: This figure was already given, on line 1."
  expect complaint("2 boxes\nexcept JB3: use A")
    == "2: There's no JB3, since the numbers there end at 2."
  expect complaint("box of box\nexcept JB1.S1: use A")
    == "2: There's no S1 there, but there is JB1."
  expect complaint("box of string\nexcept S1: use A")
    .starts_with("2: Begin this tag at the top, as in JB1")
  expect complaint("string\nexcept S1: 3 panels")
    == "2: That piece is empty, so it has nothing to repeat."
}

test "mistakes of a # are reported first, then of indenting, then of figures, then of the layout" {
  lines: List<Text> = ["bx", "box B: max 5", "box", "    box", "  box", "string #10"]
  expect complaint(lines.join("\n")).starts_with("6: A # can't go straight before a number.")
  expect complaint(lines[..5].join("\n")) == "5: This line doesn't line up with any above it."
  expect complaint(lines[..2].join("\n")) == "2: Give this figure's unit as V, A or inputs."
  expect complaint(lines[0]).starts_with("1: Give a whole count")
}

const words: List<Text> = [
  "\n",
  "\n  ",
  "\n    ",
  " of ",
  "3 ",
  "9999 x ",
  "inverter ",
  "mppt ",
  "box ",
  "string ",
  "panel ",
  "site ",
  "é",
  "A",
  ":",
  ",",
  "except ",
  "JB1",
  "S2–3",
  ".",
  "use ",
  "max 5 V",
  "\u{a0}",
  "#",
]

test "no jumble of the language's words makes it panic" (picks: List<u8>) {
  _ = complaint(picks.map(pick => words[pick % words.size]).join(""))
}

// Each sort of line. With its own number in place of N, each says something that no other does.
table Sort    | words: Str {
  inverter    | "2 x inverter"
  mppt        | "2 x mppt"
  box         | "2 x box"
  full_box    | "box of 2 strings of 2 panels"
  string      | "2 x string"
  panel       | "2 x panel"
  refit_box   | "except JB1: use MN"
  refit_row   | "Except S2: use MN"
  resize_row  | "except S1: 1N panels"
  site        | "site PlotN"
  model       | "box MN:"
  rated_model | "string MN: max N V"
  figure      | "max N A"
}

type Indent = Int where 0 <= it <= 3

// A line that's refused is left out, so that the text goes on growing.
test "every line changes the farm or its figures, or else is a mistake" (
  lines: [(Indent, Sort); 40],
) {
  var text = ""
  for number, (indent, sort) in lines {
    longer = "{text}{" ".repeat(indent)}{sort.words.replace("N", "{number}")}\n"
    before = read_description(text)
    after = read_description(longer) catch _ { continue }
    expect Description { ..after, lines: before.lines } != before
    text = longer
  }
}

test "a colon or a comma that's left out or mistyped is a mistake, or else loses nothing" {
  for example in Example.all {
    text = example.source
    for at, byte in text.bytes {
      if byte is not ':' | ',' { continue }
      for slip in ["", ",", ":", ";", ".", " -"] {
        mistyped = meaning("{text[..at]}{slip}{text[at + 1..]}") else continue
        expect mistyped == meaning(text)
      }
    }
  }
}

test "each place leads back to its own words, whatever comes before them" {
  (start, ending, blank) =
    (each("", "\u{feff}", "\u{feff}#é\n"), each("\n", "\r\n"), each(" ", "\u{a0}"))
  text = "{start}site Pré:{blank}cold -5 C{ending}box{ending}{blank}2 × string"
  description = read_description(text)
  found = (description.figures.places.values() + description.lines.values()).map(place => {
    (from, to) = place.offsets_in(text)
    text.bytes[from..to].utf8_lossy()
  })

  expect found == ["cold -5 C", "site Pré:{blank}cold -5 C", "box", "2 × string"]
}
