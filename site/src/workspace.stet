// What the page knows about the farm that's being described.
import widgets/toasts
import ./drawing/arrangement { Sheet, arrange }
import ./farm/tags { Step }
import ./farm/unfolding { Unfolding }
import ./reading/phrases { Mistake }
import ./report/design { Design }
import ./report/items { Item }
import ./source

// With more symbols than this, the drawing couldn't keep up with typing.
const most_symbols = 1500
const many_symbols = 200

type Reading = understood(Design) | mistaken(Mistake)

fn reading_of(text: Str) -> Reading {
  :understood(Design(text) catch mistake { return :mistaken(mistake) })
}

live reading = reading_of(source.text)

pub live mistake: Mistake? = if @reading is :mistaken(found) { found } else { none }

// Most lines have a mistake while they're half typed, so the last good design stays on show.
var last_good_text = ""

task remember_good_text {
  restart on source.text

  if @mistake is none { @last_good_text = source.text }
}

live last_good_design = Design(@last_good_text) catch _ { panic("this text was read before") }

pub live design: Design = if @reading is :understood(current) { current } else { @last_good_design }

var wanted_unfolding = Unfolding.folded()

live unfolded = @design.items(@wanted_unfolding, most_symbols)

// An edit can make the farm too large for the unfolding that was asked for.
pub live unfolding: Unfolding = if @unfolded is none {
  Unfolding.folded()
} else {
  @wanted_unfolding
}

pub live shown: List<Item> = @unfolded else @design.folded

// What's drawn, which can be a moment behind `shown` unless `redraw` is called.
pub var sheet: Sheet = arrange(@design, @shown)

pub fn redraw() { @sheet = arrange(@design, @shown) }

// A large drawing waits for a pause, so that redrawing it doesn't hold up each key.
task follow_edits {
  restart on @design, @shown

  if min(@sheet.placed.size, @shown.size) > many_symbols { await sleep(300ms) }
  redraw()
}

pub fn unfold(wanted: Unfolding) {
  if wanted == Unfolding.folded() or @design.items(wanted, most_symbols) is not none {
    @wanted_unfolding = wanted
    redraw()  // At once, so that the focus can go to a symbol that's new.
  } else {
    toasts.show(
      "That would draw more than {most_symbols.with_commas()} symbols. Unfold a smaller part."
    )
  }
}

pub fn toggle(group: [Step]) {
  var next = copy @unfolding
  next.toggle(group)
  unfold(next)
}

// Forgets the last farm, once its text has been replaced by another's.
pub fn start_afresh() {
  @wanted_unfolding = Unfolding.folded()
  if @mistake is not none { @last_good_text = "" }
}
