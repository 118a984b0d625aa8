// Reads a whole description. Its figures are read first, so they can be anywhere in the text.
import ../farm/outline { Entry }
import ./blocks { Block, read_blocks }
import ./datasheets { StatedFigures }
import ./figure_lines { FigureLines, gives_figures, read_figure_lines }
import ./layout { read_layout }
import ./model_names { ModelNames }
import ./phrases { Mistake, Place }
import ./site_settings { SiteSettings }

// `lines` has the place of each line's words, by its number.
pub data Description {
  settings: SiteSettings,
  names: ModelNames,
  figures: StatedFigures,
  site: Entry,
  lines: Map<Int, Place>,
}

pub fn read_description(text: Str) -> Description fails Mistake {
  blocks = read_blocks(text)
  FigureLines { settings, names, figures } = take read_figure_lines(blocks)
  site = read_layout(blocks.filter(block => not gives_figures(block)), names)
  lines = Map.of(places_of(blocks), place => (Int(place.line), place))
  Description { settings, names, figures, site, lines }
}

fn places_of(blocks: [Block]) -> List<Place> {
  blocks.flat_map(block => [block.head.place()] + places_of(block.children))
}
