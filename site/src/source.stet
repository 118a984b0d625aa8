// The description's text, which is kept in the browser.
import browser
import storage
import extra/code_view { CodeField, Mark }
import ./examples { Example }
import ./reading/blocks { margin_of }
import ./reading/phrases { Place }

const first_text: Text = Example.larkfield.source

// Earlier versions kept the text in `:local`, where a crash can undo a minute of saves.
live saved_earlier = storage.slot("description", first_text)

live saved =
  storage.slot("description", @saved_earlier.value, area: :unsent, on.outside_change: take_saved())

pub var text: Text = @saved.value

fn take_saved() { @text = @saved.value }

task save {
  restart on @text

  if @text != @saved.value { @saved.set(@text) }
}

pub fn replace_all(text: Str) { @text = text }

pub fn rewrite(place: Place, words: Str) {
  (start, end) = place.offsets_in(@text)
  @text = "{@text[..start]}{words}{@text[end..]}"
}

pub fn go_to(place: Place) { put_caret_after(@text[..place.offsets_in(@text).1]) }

// The caret is left just after the count, which is the line's last word but one.
pub fn add_exception(words: Str) {
  line = "{margin_of(@text)}{words}"
  if not @text.ends_with("\n{line}\n") { @text = "{@text.trim_end()}\n{line}\n" }
  put_caret_after(@text.cut_last(' ').0)
}

// The browser scrolls to the caret as the field takes the focus, and not when the caret is moved.
// So the field only takes it once the caret is in place.
action put_caret_after(text_before: Text) {
  restart if running

  await next_draw()
  field = document.get_element_by_id("description")?.as<HTMLTextAreaElement>() else return
  field.set_selection_range(text_before.utf16_size(), text_before.utf16_size())

  // It scrolls no further than it must, which could leave most of the line off to the left.
  if field.closest(".code-field") is some(frame) { frame.scroll_left = 0.0 }
  field.blur()
  field.focus()
}

// This view is here because only a var's own file can tie a field to it. Python's colors suit the
// description's comments, its numbers and its "except".
pub view Field(marks: [Mark]) {
  <CodeField
    id="description"
    aria-label="Description"
    language="python"
    value={edit @text}
    marks={marks}
  />
}
