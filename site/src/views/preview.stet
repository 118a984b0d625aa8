// The side of the page that shows the farm.
import icons { Icon }
import widgets/tabs
import ../downloads
import ../electrical/checks { Verdict }
import ../electrical/loads { Quantity }
import ../farm/kinds { Kind }
import ../farm/unfolding { Unfolding }
import ../report/design { Design }
import ../report/working { load_text }
import ../workspace
import ./drawing_pane { DrawingPane }
import ./schedule_pane { SchedulePane }

table Output | label: Str | format: Str {
  diagram    | "Diagram"  | "SVG"
  schedule   | "Schedule" | "CSV"
}

pub view Preview() {
  var output = Output.diagram

  <section class="preview" class.stale={workspace.mistake is not none}>
    if workspace.mistake is some(mistake) {
      <p class="stale-notice">"Out of date until line {mistake.place.line} is mended"</p>
    }
    <Totals design={workspace.design}/>
    <div class="toolbar">
      <tabs.Tabs
        id="outputs"
        aria-label="Outputs"
        items={Output.all}
        selected={@output}
        on.select={@output = value}
      >
        view label(it) { {it.label} }
      </tabs.Tabs>
      if @output == :diagram {
        <span class="muted">"Unfold down to"</span><Levels/>
      }
      <Download output={@output}/>
    </div>
    <tabs.Panel id="outputs" class="output">
      match @output {
        :diagram => <DrawingPane/>
        :schedule => <SchedulePane/>
      }
    </tabs.Panel>
  </section>
}

view Download(output: Output) {
  <button
    class="small"
    aria-label="Download {output.format}"
    disabled={workspace.mistake is not none or workspace.shown.is_empty()}
    on.click={if output == :diagram { downloads.diagram() } else { downloads.schedule() }}
  >
    <Icon name={icons.download}/>{output.format}
  </button>
}

view Totals(design: Design) {
  <dl class="totals">
    <div><dt>"Panels"</dt><dd>{design.site.count(:panel).with_commas()}</dd></div>
    <div><dt>"DC power"</dt><dd>{site_load(design, :power)}</dd></div>
    <div><dt>"Cold-morning peak"</dt><dd>{site_load(design, :cold_voltage)}</dd></div>
    for verdict in Verdict.all {
      pieces = design.pieces_that_are(verdict)
      <div class="is-{verdict.name}" class.toned={pieces > 0}>
        <dt>{verdict.title}</dt><dd>{pieces.with_commas()}</dd>
      </div>
    }
  </dl>
}

fn site_load(design: Design, quantity: Quantity) -> Text {
  load_text(design.site, quantity, design.catalog())
}

table Level | depth: Kind | label: Str {
  folded    | :site       | "Folded"
  inverters | :inverter   | "Inverters"
  mppts     | :mppt       | "MPPTs"
  boxes     | :box        | "Boxes"
  strings   | :string     | "Strings"
  panels    | :panel      | "Panels"
}

view Levels() {
  <div class="levels segmented" role="group" aria-label="Unfold down to">
    for level in Level.all {
      if workspace.design.site.count(level.depth) == 0 { continue }
      unfolding = Unfolding.down_to(level.depth)
      <button
        class="small"
        aria-pressed={workspace.unfolding == unfolding}
        on.click={workspace.unfold(unfolding)}
      >
        {level.label}
      </button>
    }
  </div>
}
