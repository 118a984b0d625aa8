// The bar along the top, from which a description is chosen, opened or saved.
import icons { Icon }
import uploads
import widgets/dialog
import widgets/menus
import widgets/toasts
import ../downloads
import ../examples { Example }
import ../selection
import ../source
import ../workspace
import ./guide { Guide }

pub view Masthead() {
  var shows_guide = false

  <header class="masthead">
    <h1><Icon name={icons.sun}/>"Solar Farm Line Diagram"</h1>
    <menus.Menu class="ghost">
      view label() { "Examples" <Icon name={icons.chevron_down}/> }
      for example in Example.all {
        <menus.MenuItem on.click={start_from(example.source)}>{example.title}</menus.MenuItem>
      }
    </menus.Menu>
    <uploads.FileButton
      class="ghost"
      accept=".txt,text/plain"
      multiple={false}
      on.files={for file in value { open(file) }}
    >
      <Icon name={icons.folder_open}/>"Open"
    </uploads.FileButton>
    <button class="ghost" on.click={downloads.description()}>
      <Icon name={icons.save}/>"Save"
    </button>
    <button on.click={@shows_guide = true}><Icon name={icons.book_open}/>"Guide"</button>
  </header>
  if @shows_guide { <Guide on.close={@shows_guide = false}/> }
}

action open(file: File) {
  restart if running

  match await Files.read_text(file) {
    some(text) => start_from(text.replace("\u{feff}", "").replace("\r\n", "\n").replace("\r", "\n"))
    none => toasts.show("That file isn't plain text.", kind: :error)
  }
}

action start_from(text: Text) {
  skip if running

  is_own_work = not source.text.is_blank() and Example.all.all(it => it.source != source.text)
  if is_own_work {
    detail = "It's only kept in this browser, unless you've saved a copy."
    if not await dialog.confirm("Replace your description?", detail: detail, accept: "Replace") {
      return
    }
  }

  source.replace_all(text)
  workspace.start_afresh()
  selection.clear()
}
