// The files that the page can hand over, each named after the site.
import browser
import widgets/toasts
import ./report/schedule { schedule_of }
import ./source
import ./workspace

const sheet_styles: Str = embed "../sheet.css"
const most_csv_rows = 100_000

// Without this mark, Excel doesn't read a CSV file as UTF-8.
const byte_order_mark = "\u{feff}"

pub fn description() { download(source.text, "txt") }

// It copies the drawing that's on the page, so it's unfolded just as that is.
pub action diagram() {
  skip if running

  workspace.redraw()
  await next_draw()
  sheet = document.get_element_by_id("sheet") else return
  svg = XMLSerializer().serialize_to_string(sheet)
  download(svg.replace("</svg>", "<style>{sheet_styles}</style></svg>"), "svg")
}

pub fn schedule() {
  listed = schedule_of(workspace.design, most_csv_rows)
  download("{byte_order_mark}{listed.csv()}", "csv")
  if listed.still_folded is some(kind) {
    toasts.show("There are too many {kind.several()} for one file, so identical ones share a row.")
  }
}

fn download(contents: Str, ending: Str) {
  Files.download(File([contents], "{workspace.design.title()}.{ending}"))
}
