// The description's text, which is kept in the browser.
import storage
import extra/code_view { CodeField, Mark }
import ./examples { Example }

const first_text: Text = Example.larkfield.source

live saved = storage.slot("description", first_text, on.outside_change: take_saved())

pub var text: Text = @saved.value

fn take_saved() { @text = @saved.value }

task save {
  restart on @text

  if @text != @saved.value { @saved.set(@text) }
}

// This view is here because only a var's own file can tie a field to it. Python's colors suit the
// description's comments, its numbers and its "except".
pub view Field(marks: [Mark]) {
  <CodeField
    id="description"
    aria-label="Description"
    language="python"
    value={edit @text}
    marks={marks}
  />
}
