// Reads the lines that give figures, such as "box JB16: max 1500 V, max 315 A".
import ../electrical/figures { Model, the_site }
import ./blocks { Block, is_exception }
import ./datasheets { StatedFigures, figures_in }
import ./kind_words { leading_kind }
import ./model_names { ModelNames }
import ./phrases { Mistake, Phrase }
import ./site_settings { SiteSettings, asks_for_short_tags }

// All that those lines say.
pub data FigureLines {
  settings: SiteSettings = SiteSettings {},
  names: ModelNames = ModelNames(),
  figures: StatedFigures = StatedFigures(),
}

pub fn gives_figures(block: Block) -> Bool {
  (first, _) = block.head.first_word()
  first.says("site") or (block.head.text.has(':') and not is_exception(block.head))
}

// It passes over the lines of the layout.
pub fn read_figure_lines(blocks: [Block]) -> FigureLines {
  var lines = FigureLines {}
  for block in blocks {
    if gives_figures(block) { lines.read(block) }
  }

  lines
}

fn FigureLines.read(edit self, block: Block) {
  (heading, figures) = block.head.cut(':')
  if heading.text.contains(" except ") {
    fail block.head.mistake("An exception goes on a line of its own.")
  }

  (kind, name) = leading_kind(heading) else fail block.head.mistake(
    "Figures go on a line of their own that begins with a kind, as in “box JB16: max 315 A”."
  )

  model = if kind == :site {
    @settings.read_name(name, figures is not none)
    the_site
  } else {
    @names.declare(name, kind)
  }

  if figures is some(line) { @add_figures(model, line) }
  @add_indented(model, block.children)
}

fn FigureLines.add_indented(edit self, model: Model, blocks: [Block]) fails Mistake {
  for block in blocks {
    @add_figures(model, block.head)
    @add_indented(model, block.children)
  }
}

fn FigureLines.add_figures(edit self, model: Model, line: Phrase) {
  for phrase in figures_in(line) {
    if not asks_for_short_tags(phrase) {
      @figures.add(model, phrase)
    } else if model.kind == :site {
      @settings.has_short_tags = true
    } else {
      fail phrase.mistake("“short tags” goes among the site's figures.")
    }
  }
}
