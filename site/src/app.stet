import extra/panes { Pane, Panes }
import widgets/dialog
import widgets/toasts
import widgets/tooltips
import ./views/editor { Editor }
import ./views/masthead { Masthead }
import ./views/preview { Preview }

const sides = [Pane { label: "Text", size: 480, least: 280 }, Pane { label: "Preview", least: 360 }]

const narrow = "screen and (max-width: 860px)"

var is_narrow = Window.matches_media(narrow)

task follow_width {
  loop {
    await Window.wait_for(["resize"])
    @is_narrow = Window.matches_media(narrow)
  }
}

view Page() {
  <div class="app">
    <Masthead/>
    <main>
      if @is_narrow {
        <Preview/>
        <Editor/>
      } else {
        <Panes class="sides" panes={sides}>
          view pane(index) {
            if index == 0 { <Editor/> } else { <Preview/> }
          }
        </Panes>
      }
    </main>
    <dialog.ConfirmDialog/>
    <toasts.ToastList/>
    <tooltips.Tooltips/>
  </div>
}
