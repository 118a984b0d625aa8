// Compares made-up farms, from their text onward, with the plain model.
import ../electrical/cautions { Caution }
import ../electrical/checks { Limit, Verdict }
import ../electrical/loads { Quantity, load }
import ../farm/kinds { Kind, can_hold }
import ../farm/tags { tag_text }
import ../farm/unfolding { Unfolding }
import ../testing/answers { complaint, mistake_in }
import ../testing/made_up { made_up_farm, made_up_layout }
import ../testing/plain_checks { Load, limits_for }
import ../testing/plain_farm { Thing, Writer, spelled_out }
import ./design { Design }
import ./findings { findings_in }
import ./items { Item }
import ./schedule { schedule_of }

fn unfolded_somehow(design: Design, edit writer: Writer) -> List<Item> {
  var unfolding = Unfolding.down_to(writer.one_of(Kind.all))
  for item in design.folded {
    if writer.rng.below(4) == 0 { unfolding.toggle(item.card.group()) }
  }

  design.items(unfolding, 100_000) else panic("the farm is small")
}

// Finds each piece as a reader would, by the text of the tags.
fn positions_by_tag(items: [Item]) -> Map<Text, Int> {
  var positions = Map<Text, Int>()
  for at, item in items {
    tags = spelled_out(item.card.full_tags())
    expect tags.size == item.card.copies()
    for tag in tags {
      expect not positions.has(tag)
      positions[tag] = at
    }
  }

  positions
}

test "the tags name each of the model's pieces once, and nothing else" (seed: u32) {
  var farm = made_up_layout(seed)
  design = Design(farm.text)
  items = unfolded_somehow(design, edit farm.writer)
  positions = positions_by_tag(items)
  expect positions.keys().sorted() == farm.site.listed().map(it => it.tag).sorted()
  for listed in farm.site.listed() {
    piece = items[positions[listed.tag]].card.piece
    expect (piece.kind, piece.model) == (listed.thing.kind, listed.thing.model)
  }
}

test "pieces in one parent are folded together just if they're identical" (seed: u32) {
  farm = made_up_layout(seed)
  positions = positions_by_tag(Design(farm.text).folded)
  var shapes = Map<Int, Text>(), twins = Map<(Text, Text), Int>()
  for listed in farm.site.listed() {
    (at, shape) = (positions[listed.tag], listed.thing.shape())
    parent: Text = listed.tag[..listed.tag.find_last('.') else 0]
    expect shapes.get_or_insert(at, shape) == shape
    expect twins.get_or_insert((parent, shape), at) == at
  }
}

// Each piece's tag as it's shown, by its full one.
fn shown_tags(design: Design, items: [Item]) -> Map<Text, Text> {
  var tags = Map<Text, Text>()
  for item in items {
    (full, shown) =
      (spelled_out(item.card.full_tags()), spelled_out(design.shown_tags(item.card.path)))
    expect shown.size == full.size
    for at, tag in full { tags[tag] = shown[at] }
  }

  tags
}

fn are_unique(tags: Map<Text, Text>) -> Bool { Set.of(tags.values()).size == tags.size }

// A made-up site has several pieces more often than not, so this takes one of them by itself too.
fn with_each_piece_alone(site: Thing) -> List<Thing> {
  [copy site] + site.listed()
    .filter(it => can_hold(:site, it.thing.kind))
    .map(it => Thing { ..site, parts: [copy it.thing] })
}

test "short tags are the model's, and unique, however the farm is unfolded" (seed: u32) {
  var farm = made_up_layout(seed)
  design = Design("{farm.text}\nsite: short tags")
  tags = shown_tags(design, unfolded_somehow(design, edit farm.writer))
  expect tags == farm.site.short_tags(false) and are_unique(tags)
}

test "a lone piece is left out of every tag beneath it, unless two tags would be the same" {
  var clashes = 0, shortened = 0
  for seed in 0..30 {
    for site in with_each_piece_alone(made_up_layout(seed).site) {
      design = Design("site: short tags\n{site.parts.map(it => written_out(it, "")).join("")}")
      (tags, asked) = (shown_tags(design, design.folded), site.short_tags(true))
      expect are_unique(tags) and (tags == asked) == are_unique(asked)
      if tags != asked {
        clashes += 1
      } else if tags.any((full, it) => it != full) {
        shortened += 1
      }
    }
  }

  expect clashes > 20 and shortened > 20
}

test "“short tags” changes nothing but tags, and without it they're full" (seed: u32) {
  var farm = made_up_farm(seed)
  (full, short) = (Design(farm.text), Design("{farm.text}\nsite: short tags"))
  expect short.site == full.site and short.folded == full.folded
  expect short.catalog() == full.catalog()
  expect short.overloaded_places() == full.overloaded_places()
  expect short.worst_by_line() == full.worst_by_line()

  var same_choices = copy farm.writer
  items = unfolded_somehow(full, edit farm.writer)
  expect unfolded_somehow(short, edit same_choices) == items
  expect shown_tags(full, items) == Map.of(farm.site.listed(), it => (it.tag, it.tag))
}

test "an exception that doesn't fit the model is a mistake on its line" (seed: u32) {
  farm = made_up_layout(seed)
  for text in farm.writer.misfits { expect mistake_in(text)?.place.line == text.lines().size }
}

test "each piece has the model's loads, ratings and verdict, however it's unfolded" (seed: u32) {
  var farm = made_up_farm(seed)
  design = Design(farm.text)
  items = unfolded_somehow(design, edit farm.writer)
  positions = positions_by_tag(items)
  for listed in farm.site.listed() {
    item = items[positions[listed.tag]]
    found = item.checks.map(
      it => (it.limit, Load { least: it.load.at_least, is_known: it.load.gap is none }, it.rating)
    )
    expect found == farm.sheets.judge(listed).map(it => (it.limit, it.load, it.rating?.value))
    expect item.verdict == farm.sheets.verdict(listed)
  }

  verdicts = farm.site.listed().map(it => farm.sheets.verdict(it))
  for verdict in Verdict.all {
    expect design.pieces_that_are(verdict) == verdicts.count(it => it == verdict)
  }
}

fn as_the_model_says(caution: Caution) -> Text {
  match caution {
    :no_panels => "empty"
    :no_mppts => "direct"
    :uneven_strings(lowest, highest) => "uneven {lowest} {highest}"
    :past_edge(edge, working, stated) => "{edge.name} {working} {stated}"
    :edge_unchecked(edge, _) => "{edge.name}?"
  }
}

test "each piece has the model's cautions, however it's unfolded" (seed: u32) {
  var farm = made_up_farm(seed)
  items = unfolded_somehow(Design(farm.text), edit farm.writer)
  positions = positions_by_tag(items)
  for listed in farm.site.listed() {
    expect items[positions[listed.tag]].cautions.map(as_the_model_says)
      == farm.sheets.cautions(listed.thing)
  }
}

test "just the model's empty strings are said to have no panels, however they came to be" (
  seed: u32,
) {
  var farm = made_up_farm(seed)
  found = findings_in(unfolded_somehow(Design(farm.text), edit farm.writer))
    .filter(it => it.topic.concern == :caution and it.topic.message.contains("no panels"))
    .flat_map(it => it.paths.flat_map(path => spelled_out(tag_text(path))))
  empty = farm.site.listed().filter(it => it.thing.kind == :string and it.thing.parts.is_empty())
  expect found.sorted() == empty.map(it => it.tag).sorted()
}

test "a schedule has the model's pieces and verdicts, and says truly what it left folded" (
  seed: u32,
  room: u8,
) {
  farm = made_up_farm(seed)
  schedule = schedule_of(Design(farm.text), room)
  found = schedule.rows()
    .flat_map(row => spelled_out(row.tag).map(tag => "{tag} {row.kind} {row.model} {row.verdict}"))
  expected = farm.site.listed()
    .map(it => "{it.tag} {it.thing.kind.title} {it.thing.model} {farm.sheets.verdict(it).title}")
  expect found.sorted() == expected.sorted()
  match schedule.still_folded {
    some(kind) => expect farm.site.listed().any(it => it.thing.kind == kind)
    none => expect schedule.rows().all(row => row.quantity == 1 or row.kind == "Panel")
  }
}

test "just the lines and ratings of the model's overloads are marked" (seed: u32) {
  farm = made_up_farm(seed)
  var marks = Set<(Int, Text)>(), flags = Map<Int, Verdict>()
  for listed in farm.site.listed() {
    line = listed.thing.line
    if farm.sheets.verdict(listed) == :unchecked and not flags.has(line) {
      flags[line] = :unchecked
    }

    for judged in farm.sheets.judge(listed) {
      if judged.is_over() and judged.rating is some(rating) {
        flags[line] = :overloaded
        marks.add((line, farm.writer.lines[line - 1].trim()))
        marks.add((rating.line, rating.words))
      }
    }
  }

  design = Design(farm.text)
  found = design.overloaded_places()
    .map(it => (Int(it.line), "{farm.writer.lines[it.line - 1][it.start..it.end]}"))
  expect found == marks.map(mark => mark).sorted()
  expect design.worst_by_line().map((line, item) => (line, item.verdict)).sorted_by(it => it.0)
    == flags.map((line, verdict) => (line, verdict)).sorted_by(it => it.0)
}

fn written_out(thing: Thing, indent: Str) -> Text {
  "{indent}{thing.kind.name} {thing.model}\n"
    + thing.parts.map(part => written_out(part, "{indent}  ")).join("")
}

// What's known of the inverter that a text begins with.
fn sums_of(text: Str) -> List<(Int, Bool)> {
  design = Design(text)
  inverter = design.folded[0]
  amounts = Quantity.all.map(it => load(inverter.card.piece, it, design.catalog()))
    + inverter.checks.map(check => check.load)
  amounts.map(it => (it.at_least, it.gap is none)) + [(inverter.card.piece.count(:panel), true)]
}

test "an inverter's panels, loads and inputs are the same however they're shared among MPPTs" (
  seed: u32,
) {
  var farm = made_up_farm(seed)
  layout_size = made_up_layout(seed).writer.lines.size
  figures = "inverter Whole: max 1 kW, max 1 input\n{farm.writer.lines[layout_size..].join("\n")}"

  var inputs =
    farm.site.listed().filter(it => it.thing.kind is :box | :string).map(it => copy it.thing)
  farm.writer.rng.shuffle(edit inputs)
  inputs.truncate(8)
  var mppts = List.filled<Text>(1 + farm.writer.rng.below(5), "  mppt\n")
  for input in inputs {
    at = farm.writer.rng.below(mppts.size)
    mppts[at].add(written_out(input, "    "))
  }

  expect sums_of("inverter Whole\n{mppts.join("")}{figures}")
    == sums_of("inverter Whole\n{inputs.map(it => written_out(it, "  ")).join("")}{figures}")
}

// Otherwise a change to how the farms are made up could leave the tests above with little to do.
test "the made-up farms have every nesting, verdict, kind of overload and caution" {
  var nestings = Set<(Kind, Kind)>(), verdicts = Set<(Kind, Verdict)>()
  var overloads = Set<(Kind, Limit)>(), partly_known = Set<Limit>(), text = "", misfits = 0
  var cautions = Set<(Kind, Text)>()
  for seed in 0..200 {
    farm = made_up_farm(seed)
    text.add(farm.text)
    misfits += farm.writer.misfits.size
    for listed in farm.site.listed() {
      nestings.add((listed.parent.kind, listed.thing.kind))
      verdicts.add((listed.thing.kind, farm.sheets.verdict(listed)))
      for caution in farm.sheets.cautions(listed.thing) {
        cautions.add((listed.thing.kind, "{caution.cut(' ').0}"))
      }

      for judged in farm.sheets.judge(listed).filter(it => it.is_over()) {
        overloads.add((listed.thing.kind, judged.limit))
        if not judged.load.is_known { partly_known.add(judged.limit) }
      }
    }
  }

  expect nestings.size == Kind.all.sum(parent => Kind.all.count(child => can_hold(parent, child)))
  expect overloads.size == Kind.all.sum(kind => limits_for(kind).0.size + limits_for(kind).1.size)
  expect verdicts.size == 6 * 3 and partly_known.size == 4 and misfits > 0

  // An inverter and an MPPT have seven each, and a box and a string have one.
  expect cautions.size == 16
  for words in [
    "\nexcept T", "  except JB", ": use panel", ": use box", ": 0 strings", ": 5 panels",
    ": 0 panels", "except MPPT", ": use mppt", " mppts\n",
  ] {
    expect text.contains(words)
  }
}

// Blanks that reach a column of the editor, which has a tab stop at every fourth.
fn blanks_to(column: Int, edit writer: Writer) -> Text {
  if column == 0 { return "" }
  if column % 4 == 0 and writer.rng.below(2) == 0 {
    return blanks_to(column - 1 - writer.rng.below(4), edit writer) + "\t"
  }

  blanks_to(column - 1, edit writer) + writer.one_of<Text>([" ", "\u{a0}"])
}

test "two texts whose lines begin in the same columns are the same farm" (seed: u32) {
  var farm = made_up_layout(seed)
  var retyped = ""
  for line in copy farm.writer.lines {
    words = line.trim_start()
    retyped.add("{blanks_to(line.size - words.size, edit farm.writer)}{words}\n")
  }

  expect Design(retyped).site == Design(farm.text).site
}

fn indent_of(line: Str) -> Int { line.size - line.trim_start().size }

// The kinds on the lines that are straight under one.
fn held_by(lines: [Text], at: Int) -> List<Text> {
  indent = indent_of(lines[at])
  below = lines[at + 1..]
  inside = below[..below.find_where(line => indent_of(line) <= indent) else below.size]
  inside.filter(line => indent_of(line) == indent + 2).map(line => kind_on(line))
}

fn kind_on(line: Str) -> Text { line.words().list()[2] }

// The line and those that it's inside, from the innermost outward.
fn trail_of(lines: [Text], at: Int) -> List<Int> {
  above = lines[..at].find_last_where(line => indent_of(line) < indent_of(lines[at]))
  [at] + (above.map(it => trail_of(lines, it)) else [])
}

// Puts an exception under a line. Some lines that hold just one other are joined to it by "of".
fn with_exception(lines: [Text], under: Int, exception: Str, edit writer: Writer) -> Text {
  var text = ""
  for at, line in lines {
    if at == under {
      text.add("{line}\n{" ".repeat(indent_of(line) + 2)}{exception}\n")
    } else if held_by(lines, at).size == 1 and writer.rng.below(2) == 0 {
      text.add("{line} of ")
    } else {
      text.add("{line}\n")
    }
  }

  text
}

test "an indented exception's tag begins with a kind that its line holds, has or is inside" (
  seed: u32,
) {
  var farm = made_up_layout(seed)
  lines = farm.writer.lines.filter(line => not line.contains("except"))
  at = farm.writer.rng.below(lines.size)
  trail = trail_of(lines, at)
  for kind in Kind.all.filter(it => it != :site) {
    exception = "except {kind.prefix}{1 + farm.writer.rng.below(2)}: use Odd"
    text = with_exception(lines, at, exception, edit farm.writer)
    if held_by(lines, at).has(kind.name) or trail.any(it => kind_on(lines[it]) == kind.name) {
      // It does what it would under the nearest line that holds that kind, or else at the margin.
      moved = match trail.first_where(it => held_by(lines, it).has(kind.name)) {
        some(holder) => with_exception(lines, holder, exception, edit farm.writer)
        none => "{lines.join("\n")}\n{exception}"
      }

      expect not complaint(text).contains("fuller tag")
      expect mistake_in(text)?.message == mistake_in(moved)?.message
      if mistake_in(text) is none { expect Design(text).site == Design(moved).site }
    } else {
      expect complaint(text).ends_with("Give a fuller tag, or move the exception.")
    }
  }
}
