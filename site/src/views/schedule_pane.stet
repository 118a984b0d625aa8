// The equipment schedule, as a table to search, filter and sort.
import browser
import extra/data_table { DataTable, column }
import ../electrical/checks { Verdict }
import ../report/schedule { Row, Schedule, schedule_of }
import ../report/wording { conditions_text }
import ../selection
import ../workspace
import ./inspector { Inspector }

// The table is worked out again at each key that's typed.
const most_rows = 4000

const no_rows = "There's no equipment yet."

pub view SchedulePane() {
  var was_told_of_print = false
  var has_print_styles = false

  // The printout is only drawn while it's needed, since it can have thousands of rows.
  live is_printing = @was_told_of_print or @has_print_styles
  live schedule = schedule_of(workspace.design, most_rows)
  live columns = [
    column("tag", "Tag"),
    column("kind", "Kind", filter: true),
    column("model", "Model"),
    column("panels", "Panels", numeric: true, searchable: false),
    column("volts", "Cold V", numeric: true, searchable: false),
    column("amps", "Design A", numeric: true, searchable: false),
    column("verdict", "Verdict", filter: true, also_shows: ["caution"]),
  ]
  live rows = @schedule.rows()
  live table = data_table.table(@rows, row => row.tag, @columns)

  // A browser's own preview of the print styles turns them on with no beforeprint.
  task follow_printing {
    window.on_beforeprint(_ => @was_told_of_print = true)
    window.on_afterprint(_ => @was_told_of_print = false)
    styles = window.match_media("print")
    styles.on_change(_ => @has_print_styles = styles.matches)
    await sleep(forever)
  }

  <div class="schedule">
    <header class="letterhead">
      <h2>{@schedule.title}</h2>
      <p>{conditions_text(@schedule.catalog)}</p>
    </header>
    if @schedule.still_folded is some(kind) {
      <p class="muted">
        "There are too many {kind.several()} to list one by one here, so identical ones share a row."
      </p>
    }
    <div class="pages" class.replaced={@is_printing}>
      <DataTable table={@table} label="Equipment" empty={no_rows}>
        view cell(row, field) {
          item = @schedule.items.get(row.position) else return
          if field == "tag" {
            <button class="link" on.click={selection.select(item.card.path)}>{row.tag}</button>
          } else {
            <Cell table={@table} row={row} field={field} verdict={item.verdict}/>
          }
        }
      </DataTable>
    </div>
    if @is_printing { <Printout table={@table} schedule={@schedule}/> }
  </div>
  if selection.among(@schedule.items) is some(item) { <Inspector item={item}/> }
}

// Every row that the search and the filters let through. It has the verdicts even if they're hidden
// on screen, since a row without one could look fine.
view Printout(table: data_table.table<Row>, schedule: Schedule) {
  rows = table.matching_rows()
  columns = table.all_columns.filter(it => not it.hidden or it.field == "verdict")

  <div class="printout">
    if schedule.items.is_empty() {
      <p>{no_rows}</p>
    } else if rows.size < schedule.items.size {
      <p>
        "This has {rows.size.with_commas()} of {schedule.items.size.with_noun("row", "rows")}. "
        "The search and filters hold back the rest."
      </p>
    }
    <table aria-label="Equipment">
      <thead>
        <tr>
          for it in columns key it.field { <th class.numeric={it.numeric}>{it.label}</th> }
        </tr>
      </thead>
      <tbody>
        for row in rows key row.tag {
          verdict = schedule.items[row.position].verdict
          <tr>
            for it in columns key it.field {
              <td class.numeric={it.numeric} class.name={it.field is "tag" | "model"}>
                <Cell table={table} row={row} field={it.field} verdict={verdict}/>
              </td>
            }
          </tr>
        }
      </tbody>
    </table>
  </div>
}

view Cell(table: data_table.table<Row>, row: Row, field: Str, verdict: Verdict) {
  match field {
    "volts" => "{row.volts?.to_fixed(1) else ""}"
    "amps" => "{row.amps?.to_fixed(1) else ""}"
    "verdict" => {
      <span class="pill is-{verdict.name}">{verdict.title}</span>
      if not row.caution.is_empty() { " " <span class="pill is-caution">{row.caution}</span> }
    }
    else => "{table.cell_text(row, field)}"
  }
}
