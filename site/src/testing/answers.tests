// Reads back what the program says of a description.
import ../electrical/checks { Verdict }
import ../electrical/figures { Catalog }
import ../farm/outline { Entry }
import ../farm/tags { tag_text }
import ../reading/description { read_description }
import ../reading/phrases { Mistake }
import ../report/design { Design }
import ../report/findings { findings_in }

pub fn mistake_in(text: Str) -> Mistake? {
  _ = read_description(text) catch mistake { return mistake }
  none
}

// The mistake's line and its message, or "" if there's none.
pub fn complaint(text: Str) -> Text {
  mistake_in(text).map(it => "{it.place.line}: {it.message}") else ""
}

fn sketch(parts: [Entry]) -> Text {
  parts
    .map(part => {
      inside = if part.parts.is_empty() { "" } else { "({sketch(part.parts)})" }
      "{part.count}{part.kind.prefix}{if part.model.is_empty() { "" } else { "=" }}{part.model}{inside}"
    })
    .join(" ")
}

// As in "2JB=Big(3S(9P))", for two boxes of the model Big, each with three strings of nine panels.
pub fn outline_of(text: Str) -> Text { sketch(read_description(text).site.parts) }

// The farm and its figures, or none if there's a mistake.
pub fn meaning(text: Str) -> (Entry, Catalog)? {
  description = read_description(text) catch _ { return none }
  (description.site, description.figures.catalog)
}

// As in "28 panels, 1 overloaded, 28 within". A verdict that no piece has is left out.
pub fn totals(text: Str) -> Text {
  design = Design(text)
  verdicts = Verdict.all
    .filter(verdict => design.pieces_that_are(verdict) > 0)
    .map(verdict => "{design.pieces_that_are(verdict)} {verdict.name}")
  "{design.site.count(:panel)} panels, {verdicts.join(", ")}"
}

// Each is as in "Caution, 2 strings at JB1.S5–6: There are no panels in this string."
pub fn findings(text: Str) -> List<Text> {
  findings_in(Design(text).folded).map(finding => {
    topic = finding.topic
    tags = finding.paths.map(path => tag_text(path)).join(" ")
    "{topic.concern.title}, {topic.model.kind.counted(finding.pieces)} at {tags}: {topic.message}"
  })
}

// The words that are marked as overloaded.
pub fn marked(text: Str) -> List<Text> {
  lines = text.lines()
  Design(text).overloaded_places().map(place => "{lines[place.line - 1][place.start..place.end]}")
}

// How many millionths of a V, an A, a kW or a kVA each is.
table millionths_in(symbol: Str) -> Int? {
  "W"                                      => 1000
  "V" or "A" or "kW" or "kVA"              => 1_000_000
  "input" or "inputs" or "MPPT" or "MPPTs" => 1_000_000
  "MW" or "MVA"                            => 1_000_000_000
  else                                     => none
}

// Each number that has a unit after it, as a reader would take it.
pub fn amounts_in(text: Str) -> List<Int> {
  plain = text.replace(",", "")
  words = plain.words().list()
  var amounts = List<Int>()
  for at in 1..words.size {
    size = millionths_in(words[at].trim_suffix(".")) else continue
    (whole, fraction) = words[at - 1].cut('.')
    decimals = fraction else ""
    digits = "{whole}{decimals}".to_int() else continue
    amounts.push(digits * (size / Int(10).pow(decimals.size)))
  }

  amounts
}
