// The equipment schedule, as a table to search, filter and sort.
import extra/data_table { DataTable, column }
import ../report/schedule { schedule_of }
import ../selection
import ../workspace
import ./inspector { Inspector }

// The table is worked out again at each key that's typed.
const most_rows = 4000

pub view SchedulePane() {
  live schedule = schedule_of(workspace.design, most_rows)
  live columns = [
    column("tag", "Tag"),
    column("kind", "Kind", filter: true),
    column("model", "Model"),
    column("panels", "Panels", numeric: true, searchable: false),
    column("volts", "Cold V", numeric: true, searchable: false),
    column("amps", "Design A", numeric: true, searchable: false),
    column("verdict", "Verdict", filter: true, also_shows: ["caution"]),
  ]
  live rows = @schedule.rows()
  live table = data_table.table(@rows, row => row.tag, @columns)

  <div class="schedule">
    if @schedule.still_folded is some(kind) {
      <p class="muted">
        "There are too many {kind.plural} to list one by one here, so identical ones share a row."
      </p>
    }
    <DataTable table={@table} label="Equipment" empty="There's no equipment yet.">
      view cell(row, field) {
        match field {
          "tag" => <button
            class="link"
            on.click={selection.select(@schedule.items[row.position].card.path)}
          >
            {row.tag}
          </button>
          "volts" => "{row.volts?.to_fixed(1) else ""}"
          "amps" => "{row.amps?.to_fixed(1) else ""}"
          "verdict" => {
            verdict = @schedule.items.get(row.position)?.verdict else return
            <span class="pill is-{verdict.name}">{verdict.title}</span>
            if not row.caution.is_empty() { " " <span class="pill is-caution">{row.caution}</span> }
          }
          else => "{@table.cell_text(row, field)}"
        }
      }
    </DataTable>
  </div>
  if selection.among(@schedule.items) is some(item) { <Inspector item={item}/> }
}
