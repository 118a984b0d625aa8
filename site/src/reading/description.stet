// Reads a whole description. Its figures are read first, so they can be anywhere in the text.
import ../farm/outline { Entry }
import ./blocks { Block, read_blocks }
import ./equipment { Equipment, gives_figures }
import ./layout { read_layout }
import ./phrases { Mistake, Place }

// `lines` has the place of each line's words, by its number.
pub data Description { equipment: Equipment, site: Entry, lines: Map<Int, Place> }

pub fn read_description(text: Str) -> Description fails Mistake {
  blocks = read_blocks(text)
  var equipment = Equipment()
  for block in blocks {
    if gives_figures(block) { equipment.read(block) }
  }

  site = read_layout(blocks.filter(block => not gives_figures(block)), equipment.names)
  Description {
    equipment,
    site,
    lines: Map.of(places_of(blocks), place => (Int(place.line), place)),
  }
}

fn places_of(blocks: [Block]) -> List<Place> {
  blocks.flat_map(block => [block.head.place()] + places_of(block.children))
}
