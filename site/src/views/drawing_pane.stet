// The diagram, in a frame that scrolls and zooms.
import page
import extra/zoomable/buttons { Buttons }
import ../drawing/diagram { Diagram }
import ../selection
import ../workspace
import ./inspector { Inspector }

const least_zoom = 0.25
const most_zoom = 4.0

pub view DrawingPane() {
  var zoom = 1.0

  // The buttons ask for a doubling, which is taken in two steps, or for 0, which shows all.
  fn zoom_by(factor: F64) {
    wanted = if factor == 0.0 { min(@zoom * growth_to_fit(), 1.0) } else { @zoom * factor.sqrt() }
    next = wanted.clamp(least_zoom, most_zoom)
    keep_middle_in_place(next / @zoom)
    @zoom = next
  }

  <div class="drawing-pane">
    <div
      id="drawing"
      class="drawing"
      tabindex="0"
      style.--zoom={@zoom}
      style.--sheet-width="{workspace.sheet.width}px"
    >
      if workspace.sheet.placed.is_empty() {
        <p class="empty">"Nothing to draw yet. Try “inverter of 4 strings of 20 panels”."</p>
      } else {
        <Diagram sheet={workspace.sheet}/>
      }
    </div>
    <Buttons
      can_zoom_in={@zoom < most_zoom}
      can_zoom_out={@zoom > least_zoom}
      on.zoom={zoom_by(value)}
    />
  </div>
  if selection.among(workspace.shown) is some(item) { <Inspector item={item}/> }
}

fn growth_to_fit() -> F64 {
  frame = page.rect("#drawing") else return 1.0
  sheet = page.rect("#sheet") else return 1.0
  min(frame.width / sheet.width, frame.height / sheet.height)
}

fn keep_middle_in_place(growth: F64) {
  frame = page.rect("#drawing") else return
  sheet = page.rect("#sheet") else return
  Window.scroll(
    "drawing",
    scroll_after(frame.x - sheet.x, frame.width, growth),
    scroll_after(frame.y - sheet.y, frame.height, growth),
  )
}

fn scroll_after(scrolled: F64, frame: F64, growth: F64) -> Int {
  ((scrolled + frame / 2.0) * growth - frame / 2.0).to_int_clamped(0, 1 << 30)
}
