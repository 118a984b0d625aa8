// The description, with its mistake or its overloads marked.
import extra/code_view { Mark }
import ../source
import ../workspace

pub view Editor() {
  live places = if workspace.mistake is some(mistake) {
    [mistake.place]
  } else {
    workspace.design.overloaded_places()
  }

  <section class="editor">
    <source.Field
      marks={@places.map(place => Mark { line: place.line, start: place.start, end: place.end })}
    />
  </section>
}
