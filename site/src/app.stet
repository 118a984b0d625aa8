import icons { Icon }
import extra/panes { Pane, Panes }
import widgets/toasts
import widgets/tooltips
import ./views/editor { Editor }
import ./views/preview { Preview }

const sides = [Pane { label: "Text", size: 480, least: 280 }, Pane { label: "Preview", least: 360 }]

view Page() {
  <div class="app">
    <header class="masthead">
      <h1><Icon name={icons.sun}/>"Solar Farm Line Diagram"</h1>
    </header>
    <main>
      <Panes class="sides" panes={sides}>
        view pane(index) {
          if index == 0 { <Editor/> } else { <Preview/> }
        }
      </Panes>
    </main>
    <toasts.ToastList/>
    <tooltips.Tooltips/>
  </div>
}
