// What the page knows about the farm that's being described.
import ./reading/phrases { Mistake }
import ./report/design { Design }
import ./source

type Reading = understood(Design) | mistaken(Mistake)

fn reading_of(text: Str) -> Reading {
  :understood(Design(text) catch mistake { return :mistaken(mistake) })
}

live reading = reading_of(source.text)

pub live mistake: Mistake? = if @reading is :mistaken(found) { found } else { none }

// Most lines have a mistake while they're half typed, so the last good design stays on show.
var last_good_text = ""

task remember_good_text {
  restart on source.text

  if @mistake is none { @last_good_text = source.text }
}

live last_good_design = Design(@last_good_text) catch _ { panic("this text was read before") }

pub live design: Design = if @reading is :understood(current) { current } else { @last_good_design }
