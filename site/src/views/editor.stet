// The description, with its mistake or its overloads marked.
import icons { Icon }
import extra/code_view { Mark }
import ../electrical/figures { the_site }
import ../electrical/units { Unit, one }
import ../reading/phrases { Mistake }
import ../selection
import ../source
import ../workspace
import ./findings_list { FindingsList }

pub view Editor() {
  live places = if workspace.mistake is some(mistake) {
    [mistake.place]
  } else {
    workspace.design.overloaded_places()
  }

  <section class="editor" class.mistaken={workspace.mistake is not none}>
    <div class="text">
      <source.Field
        marks={@places.map(place => Mark { line: place.line, start: place.start, end: place.end })}
      />
      <div class="flags">
        if workspace.mistake is none { <Flags/> }
      </div>
    </div>
    <div class="outcome">
      if workspace.mistake is some(mistake) {
        <MistakeNotice mistake={mistake}/>
      } else {
        <ColdSlider/>
        <FindingsList/>
      }
    </div>
  </section>
}

// A flag in the margin, beside each line whose equipment isn't known to be within its ratings.
view Flags() {
  for line, item in workspace.design.worst_by_line() key line {
    <button
      class="plain flag toned is-{item.verdict.name}"
      style.--line={line}
      aria-label="Line {line}: {item.verdict.title}"
      data-tip="{item.verdict.title}: {workspace.design.shown_tags(item.card.path)}"
      on.click={selection.select(item.card.path)}
    >
      <Icon name={if item.verdict == :overloaded { icons.zap } else { icons.circle_dashed }}/>
    </button>
  }
}

view MistakeNotice(mistake: Mistake) {
  <p class="mistake" role="status">
    <button class="link" on.click={source.go_to(mistake.place)}>"Line {mistake.place.line}"</button>
    <span>{mistake.message}</span>
  </p>
}

// It edits the figure in the text, so the text stays the only record of the design.
view ColdSlider() {
  fn set_cold(degrees: Int) {
    place = workspace.design.description.figures.places.get((the_site, :cold)) else return
    source.rewrite(place, "cold {degrees} C")
  }

  cold = workspace.design.catalog().get(the_site, :cold) else return

  <div class="cold">
    <Icon name={icons.thermometer_snowflake}/>
    <label for="cold">"Coldest morning"</label>
    <input id="cold" type="range" min="-60" max="25" value={cold / one} on.input={set_cold(value)}/>
    <output for="cold">{Unit.degrees.exact(cold)}</output>
  </div>
}
