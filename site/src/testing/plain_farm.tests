// Makes up a layout, and keeps a plain model of it, which has every piece by itself. It's written
// from the Guide, and shares none of the page's logic.
import random { Rng }
import ../farm/kinds { Kind }

// `line` is the one that's marked if the piece is overloaded.
pub data Thing { kind: Kind, model: Text, line: Int, parts: List<Thing> }

// Each of `misfits` is a description whose last line is an exception that doesn't fit.
pub data Writer { rng: Rng, lines: List<Text> = [], misfits: List<Text> = [] }

// These keep a farm small enough to list.
const deepest = 7
const most_on_a_line = 40

pub fn Writer.new(seed: u32) -> Writer { Writer { rng: random.new(seed) } }

pub fn Writer.text(self) -> Text { @lines.join("\n") }

pub fn Writer.one_of<T: Copy>(edit self, choices: [T]) -> T { choices[@rng.below(choices.size)] }

pub fn models_of(kind: Kind) -> List<Text> { ["", "{kind.name}A", "{kind.name}B"] }

// A kind is repeated to make it likelier. An inverter may hold MPPTs in place of all these.
table kinds_under(kind: Kind) -> List<Kind> {
  :site        => [:transformer, :transformer, :inverter, :box, :string]
  :transformer => [:transformer, :inverter, :inverter, :inverter]
  :inverter    => [:box, :box, :string]
  :mppt        => [:box, :string, :string]
  :box         => [:box, :string, :string]
  :string      => [:panel]
  :panel       => []
}

pub fn Writer.write_layout(edit self) -> Thing {
  var site = Thing { kind: :site, model: "", line: 0, parts: [] }
  @fill(edit site, 0)
  site
}

fn Writer.fill(edit self, edit parent: Thing, depth: Size) {
  if parent.kind == :panel or depth == deepest { return }
  indent = "  ".repeat(depth)
  has_mppts = parent.kind == :inverter and @rng.below(2) == 0
  for _ in 0..@one_of([if depth == 0 { 3 } else { 0 }, 1, 1, 1, 1, 2, 2, 3]) {
    kind = if has_mppts { Kind.mppt } else { @one_of(kinds_under(parent.kind)) }
    @lines.push("")
    var part = Thing { kind, model: @one_of(models_of(kind)), line: @lines.size, parts: [] }
    @lines[part.line - 1] = "{indent}{kind.name} {part.model}"
    @fill(edit part, depth + 1)

    // The count comes last, once it's known how large each of them is.
    count = (most_on_a_line / (1 + part.listed().size)).clamp(1, @one_of([1, 2, 3, 5]))
    @lines[part.line - 1] = "{indent}{count} x {kind.name} {part.model}"
    parent.parts.append(List.filled(count, part))
  }

  for _ in 0..(if depth == 0 { 5 } else { @one_of([0, 0, 1]) }) {
    @write_exception(edit parent, indent)
  }
}

data Pick { kind: Kind, numbers: List<Int> }
type Order = use(model: Text) | count(Int, Kind)

// It follows one piece down, so the tag fits that one, though maybe not the others that it names.
fn Writer.write_exception(edit self, edit parent: Thing, indent: Str) {
  var picks = List<Pick>(), aim = copy parent
  while aim.parts.size > 0 and (picks.is_empty() or @rng.below(4) > 0) {
    (number, other) = (1 + @rng.below(aim.parts.size), 1 + @rng.below(aim.parts.size + 1))
    aim = copy aim.parts[number - 1]
    picks.push(Pick { kind: aim.kind, numbers: @one_of<List<Int>>([[number], [number, other]]) })
  }

  if picks.is_empty() { return }
  order = if aim.kind == :panel or @rng.below(3) == 0 {
    Order.use(@one_of(models_of(aim.kind)[1..]))
  } else {
    Order.count(@rng.below(6), aim.parts.first()?.kind else @one_of(kinds_under(aim.kind)))
  }

  tag = picks.map(pick => "{pick.kind.prefix}{pick.numbers.map(it => "{it}").join(",")}").join(".")
  line = match order {
    :use(model) => "{indent}except {tag}: use {model}"
    :count(count, kind) => "{indent}except {tag}: {count} {kind.plural}"
  }

  match excepted(parent, picks, order, @lines.size + 1) {
    none => @misfits.push("{@text()}\n{line}")
    some(changed) => {
      parent = changed
      @lines.push(line)
    }
  }
}

// Returns none if the exception doesn't fit.
fn excepted(before: Thing, picks: [Pick], order: Order, line: Int) -> Thing? {
  var thing = copy before
  if picks.first() is some(pick) {
    for number in pick.numbers {
      part = try before.parts.get(number - 1)
      if part.kind != pick.kind { return none }
      thing.parts[number - 1] = try excepted(part, picks[1..], order, line)
    }

    return thing
  }

  thing.line = line
  match order {
    :use(model) => thing.model = model
    :count(count, kind) => {
      if thing.parts.any(part => part.kind != kind) { return none }
      while thing.parts.size < count { thing.parts.push(try before.parts.last()) }
      thing.parts.truncate(count)
      for edit part in thing.parts {
        if kind == :panel { part.line = line }
      }
    }
  }

  thing
}

pub data Listed { tag: Text, thing: read Thing, parent: read Thing }

// Every piece beneath this one, with its tag.
pub fn Thing.listed(self, above: Str = "") -> List<Listed> {
  var listed = List<Listed>()
  for at, part in @parts {
    tag = "{above}{part.kind.prefix}{at + 1}"
    listed.push(Listed { tag, thing: part, parent: self })
    listed.append(part.listed(above: "{tag}."))
  }

  listed
}

// Each piece's short tag, by its full one. If `may_clash`, every lone piece is left out of the tags
// beneath it, even where that gives two pieces the same one.
pub fn Thing.short_tags(self, may_clash: Bool) -> Map<Text, Text> {
  var tags = Map<Text, Text>()
  for listed in @listed() {
    steps = listed.tag.split_text(".")
    var trail: List<Thing> = [copy self]
    for step in steps {
      number = step.bytes.filter(byte => byte.is_digit()).utf8_lossy().to_int()
        else panic("a step has no number")
      trail.push(copy trail[trail.size - 1].parts[number - 1])
    }

    var tag: Text = steps[steps.size - 1], is_next_shown = true
    for level in reverse 0..steps.size - 1 {
      (parent, thing, next) = (trail[level], trail[level + 1], trail[level + 2])
      is_needed = is_next_shown and next.kind == thing.kind and thing.parts[0].kind == thing.kind
      is_next_shown = parent.parts.size > 1 or (is_needed and not may_clash)
      if is_next_shown { tag = "{steps[level]}.{tag}" }
    }

    tags[listed.tag] = tag
  }

  tags
}

// Two pieces are identical all the way down just if these are the same.
pub fn Thing.shape(self) -> Text {
  "{@kind.name} {@model}({@parts.map(part => part.shape()).join(", ")})"
}

// The tags that a reader would take one such as JB1–3,5.S2 to stand for.
pub fn spelled_out(tags: Str) -> List<Text> {
  (step, rest) = tags.cut('.')
  digits_at = step.bytes.find_where(byte => byte.is_digit()) else panic("a tag has no number")
  endings: List<Text> = rest.map(it => spelled_out(it).map(tag => ".{tag}")) else [""]
  var spelled = List<Text>()
  for range in step[digits_at..].split(',') {
    ends = range.split_text("–").map(it => it.to_int() else panic("a range isn't of numbers"))
    for number in ends[0]..=ends[ends.size - 1] {
      spelled.append(endings.map(ending => "{step[..digits_at]}{number}{ending}"))
    }
  }

  spelled
}

expect spelled_out("JB1–2,5.S2") == ["JB1.S2", "JB2.S2", "JB5.S2"]
