// Reads the lines that give figures, such as "box JB16: max 1500 V, max 315 A".
import unicode
import ../electrical/figures { Catalog, Figure, Model, has_figure, ordered_pairs, the_site }
import ../farm/kinds { Kind }
import ./blocks { Block, is_exception }
import ./datasheets { figures_in, read_figure }
import ./kind_words { leading_kind }
import ./model_names { ModelNames }
import ./phrases { Mistake, Phrase, Place }

pub type Equipment {
  pub readonly site_name: Text = "",
  pub readonly has_short_tags: Bool = false,
  pub readonly catalog: Catalog = Catalog {},
  pub readonly names: ModelNames = ModelNames(),
  pub readonly places: Map<(Model, Figure), Place> = Map(),
}
  // A figure that no panel could have is a slip, which can make a string's loads look too low.
  claim every model: Model { could_be_real(model, @catalog) }

spec fn could_be_real(model: Model, catalog: Catalog) -> Bool {
  (if catalog.get(model, :voc_temp) is some(drift) { -1_000_000 <= drift <= -50_000 })
    and (if catalog.get(model, :vmp_temp) is some(drift) { -1_000_000 <= drift <= -50_000 })
    and (if catalog.get(model, :vmp) is some(vmp) and catalog.get(model, :voc) is some(voc) {
      vmp <= voc
    })
    and (if catalog.get(model, :imp) is some(imp) and catalog.get(model, :isc) is some(isc) {
      imp <= isc
    })
}

pub fn Equipment.new() -> Equipment { Equipment {} }

pub fn gives_figures(block: Block) -> Bool {
  (first, _) = block.head.first_word()
  first.says("site") or (block.head.text.has(':') and not is_exception(block.head))
}

pub fn Equipment.read(edit self, block: Block) {
  (heading, figures) = block.head.cut(':')
  if heading.text.contains(" except ") {
    fail block.head.mistake("An exception goes on a line of its own.")
  }

  (kind, name) = leading_kind(heading) else fail block.head.mistake(
    "Figures go on a line of their own that begins with a kind, as in “box JB16: max 315 A”."
  )

  if kind == :site and has_margin(name.text) {
    fail name.mistake(
      "Figures go after the colon, as in “site Fen: margin 25 %”. A site's name can't have a %, or “margin” and then a number."
    )
  }

  if kind == :site and figures is none and has_site_figure(name.text) {
    fail name.mistake("Put a colon between the site's name and its figures.")
  }

  model = @declare(kind, name)
  if figures is some(line) { @add_figures(model, line) }
  @add_indented(model, block.children)
}

fn words_in(name: Str) -> List<Str> {
  unicode
    .split_where(name, char => not unicode.is_word_char(char))
    .filter(word => not word.is_empty())
}

// A missing margin counts as 0%, so one that was taken for part of a name could hide an overload.
fn has_margin(name: Str) -> Bool {
  if name.has('%') { return true }
  words = words_in(name)
  for at, word in words {
    lower = word.lower_ascii()
    rest = lower.strip_prefix(Figure.margin.word) else continue
    next = if rest.is_empty() { words.get(at + 1) else "" } else { rest }
    if next.bytes.first() is some('0'..='9') { return true }
  }

  false
}

// Whether it has a figure's word and then a number, as a name with no colon after it mustn't.
fn has_site_figure(name: Str) -> Bool {
  words = words_in(name)
  for at in 1..words.size {
    named = Figure.all.first_where(figure => figure.word.equals_no_case_ascii(words[at - 1]))
    if named is some(figure) and has_figure(:site, figure) and words[at][0].is_digit() {
      return true
    }
  }

  false
}

fn Equipment.declare(edit self, kind: Kind, name: Phrase) -> Model {
  if kind != :site { return @names.declare(name, kind) }
  if not name.text.is_empty() { @site_name = name.text }
  the_site
}

fn Equipment.add_indented(edit self, model: Model, blocks: [Block]) fails Mistake {
  for block in blocks {
    @add_figures(model, block.head)
    @add_indented(model, block.children)
  }
}

fn Equipment.add_figures(edit self, model: Model, line: Phrase) {
  for phrase in figures_in(line) {
    if asks_for_short_tags(phrase) {
      if model.kind != :site {
        fail phrase.mistake("“short tags” goes among the site's figures.")
      }

      @has_short_tags = true
      continue
    }

    (figure, value) = read_figure(phrase, model.kind)
    key = (copy model, figure)
    if @places.get(key) is some(earlier) {
      fail phrase.mistake("This figure was already given, on line {earlier.line}.")
    }

    @check_order(phrase, model, figure, value)
    @places[key] = phrase.place()
    @catalog.figures[key] = value
  }
}

fn Equipment.check_order(self, phrase: Phrase, model: Model, figure: Figure, value: Int) {
  for (lesser, greater) in ordered_pairs {
    low = if figure == lesser { value } else { @catalog.get(model, lesser) else continue }
    high = if figure == greater { value } else { @catalog.get(model, greater) else continue }
    if low > high {
      fail phrase.mistake(
        "This panel's “{lesser.word}” of {lesser.unit.exact(low)} is over its “{greater.word}” of {greater.unit.exact(high)}, which no panel's can be."
      )
    }
  }
}

fn asks_for_short_tags(phrase: Phrase) -> Bool {
  (first, rest) = phrase.first_word()
  first.says("short") and rest.says("tags")
}
