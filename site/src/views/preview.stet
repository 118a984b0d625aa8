// The side of the page that shows the farm.
import ../drawing/arrangement { arrange }
import ../drawing/diagram { Diagram }
import ../electrical/checks { Verdict }
import ../electrical/loads { Quantity, load }
import ../report/design { Design }
import ../report/wording { amount_text }
import ../workspace

pub view Preview() {
  live sheet = arrange(workspace.design.folded)

  <section class="preview" class.stale={workspace.mistake is not none}>
    if workspace.mistake is some(mistake) {
      <p class="stale-notice">"Out of date until line {mistake.place.line} is mended"</p>
    }
    <Totals design={workspace.design}/>
    <div class="drawing">
      if @sheet.placed.is_empty() {
        <p class="empty">"Nothing to draw yet. Try “inverter of 4 strings of 20 panels”."</p>
      } else {
        <Diagram design={workspace.design} sheet={@sheet}/>
      }
    </div>
  </section>
}

view Totals(design: Design) {
  <dl class="totals">
    <div><dt>"Panels"</dt><dd>{design.site.count(:panel).with_commas()}</dd></div>
    <div><dt>"DC power"</dt><dd>{site_load(design, :power)}</dd></div>
    <div><dt>"Cold-morning peak"</dt><dd>{site_load(design, :cold_voltage)}</dd></div>
    for verdict in Verdict.all {
      pieces = design.pieces_that_are(verdict)
      <div class="is-{verdict.name}" class.toned={pieces > 0}>
        <dt>{verdict.title}</dt><dd>{pieces.with_commas()}</dd>
      </div>
    }
  </dl>
}

fn site_load(design: Design, quantity: Quantity) -> Text {
  amount_text(load(design.site, quantity, design.catalog()), quantity.figure.unit)
}
