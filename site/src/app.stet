import extra/panes { Pane, Panes }
import widgets/dialog
import widgets/toasts
import widgets/tooltips
import ./views/editor { Editor }
import ./views/masthead { Masthead }
import ./views/preview { Preview }

const sides = [Pane { label: "Text", size: 480, least: 280 }, Pane { label: "Preview", least: 360 }]

view Page() {
  <div class="app">
    <Masthead/>
    <main>
      <Panes class="sides" panes={sides}>
        view pane(index) {
          if index == 0 { <Editor/> } else { <Preview/> }
        }
      </Panes>
    </main>
    <dialog.ConfirmDialog/>
    <toasts.ToastList/>
    <tooltips.Tooltips/>
  </div>
}
