// Farms that are made up from a seed, each with the plain model of what its text should mean.
import ./plain_checks { Datasheets, write_figures }
import ./plain_farm { Thing, Writer }

// `writer` has the text's lines, and can go on to make a test's own random choices.
pub data MadeUp { text: Text, site: Thing, sheets: Datasheets, writer: Writer }

// It has pieces and exceptions, and no figures.
pub fn made_up_layout(seed: Int) -> MadeUp {
  var writer = Writer(u32(seed))
  site = writer.write_layout()
  MadeUp { text: writer.text(), site, sheets: Datasheets {}, writer }
}

// It has the same layout, and then figures and ratings, some of which may be missing.
pub fn made_up_farm(seed: Int) -> MadeUp {
  var farm = made_up_layout(seed)
  farm.sheets = write_figures(edit farm.writer, farm.site)
  farm.text = farm.writer.text()
  farm
}
