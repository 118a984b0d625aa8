// Follows the wires of a drawing, as a reader would.
import test_tabs { BrowserTab, css }
import ../examples { Example }
import ../farm/kinds { Kind }
import ../farm/tags { tag_text }
import ../report/design { Design }
import ../testing/browsing { open_with, set_text }
import ../testing/farms { with_mppt_figures, with_spares }
import ../testing/made_up { made_up_farm, made_up_layout }
import ./arrangement { Sheet, arrange }

// How far a symbol's two terminals are from its middle.
const reach = 17
const grid_middle = (34, 84)

// A straight piece of wire, or a point.
data Stretch { left: Int, right: Int, top: Int, bottom: Int }

fn between(a: (Int, Int), b: (Int, Int)) -> Stretch {
  Stretch { left: min(a.0, b.0), right: max(a.0, b.0), top: min(a.1, b.1), bottom: max(a.1, b.1) }
}

fn terminal(x: Int, y: Int) -> Stretch { between((x, y), (x, y)) }

fn Stretch.touches(self, other: Stretch) -> Bool {
  @left <= other.right and other.left <= @right and @top <= other.bottom and other.top <= @bottom
}

fn number(text: Str) -> Int { text.to_int() else panic("a wire isn't on the grid") }

// Reads a path such as "M34 84H116V172".
fn stretches_of(path: Str) -> List<Stretch> {
  moves = path[1..].replace("H", " H").replace("V", " V").split(' ').list()
  var pen = (number(moves[0]), number(moves[1])), stretches = List<Stretch>()
  for move in moves[2..] {
    next = if move[0] == 'H' { (number(move[1..]), pen.1) } else { (pen.0, number(move[1..])) }
    stretches.push(between(pen, next))
    pen = next
  }

  stretches
}

// A wire is drawn to a symbol's middle, but shows only as far as its terminal.
fn wires_in(tab: BrowserTab, symbols: Map<(Int, Int), Text>) -> List<Stretch> {
  var wires = List<Stretch>()
  for nth in 1..=tab.count(css(".wire, .bus")) {
    path =
      tab.attribute(css(":nth-child({nth} of .wire, .bus)"), "d") else panic("a wire is a path")
    wires.append(stretches_of(path))
  }

  for edit wire in wires {
    if symbols.has((wire.left, wire.top)) { wire.left += reach }
    if symbols.has((wire.right, wire.top)) { wire.right -= reach }
  }

  wires
}

fn joined_to(start: Stretch, wires: [Stretch]) -> List<Stretch> {
  var joined: List<Stretch> = [start], followed = 0
  while followed < joined.size {
    joined.append(wires.filter(wire => wire.touches(joined[followed]) and not joined.has(wire)))
    followed += 1
  }

  joined
}

fn check_wires(design: Design, tab: BrowserTab) {
  Sheet { placed, columns, .. } = arrange(design, design.folded)
  var symbols = Map.of(placed, it => ((it.spot.x(columns), it.spot.y()), it.full_tags))
  symbols[grid_middle] = ""

  wires = wires_in(tab, symbols)
  for at, it in placed {
    // A panel feeds the symbol before it, since they're in series.
    card = it.item.card
    fed = if card.piece.kind == :panel {
      placed[at - 1].full_tags
    } else {
      tag_text(card.path[..card.path.size - 1])
    }

    joined = joined_to(terminal(it.spot.x(columns) - reach, it.spot.y()), wires)
    reached = symbols.filter(
      (middle, _) => joined.any(wire => wire.touches(terminal(middle.0 + reach, middle.1)))
    )
    expect (it.full_tags, reached.values()) == (it.full_tags, [fed])
  }
}

test "each symbol is wired to the one that it feeds, and to no other" with test_tabs {
  set_time_limit(180s)
  tab = open_with("")
  for seed in 0..30 {
    text = made_up_layout(seed).text
    set_text(tab, text)
    check_wires(Design(text), tab)
  }
}

// Where some things are, in the drawing's own units.
fn areas_of(selector: Str, tab: BrowserTab, sheet: Sheet) -> List<Stretch> {
  paper = tab.bounding_box(css("#sheet"))
  scale = F64(sheet.width) / paper.width
  tab.bounding_boxes(css(selector)).filter(box => box.width > 0.0).map(box => Stretch {
    left: whole((box.x - paper.x) * scale),
    right: whole((box.x + box.width - paper.x) * scale),
    top: whole((box.y - paper.y) * scale),
    bottom: whole((box.y + box.height - paper.y) * scale),
  })
}

fn whole(length: F64) -> Int { length.round().to_int() else panic("a length is a number") }

test "long names are whole, and clear of the wires and all else, on every kind of piece"
    with test_tabs {
  set_time_limit(180s)
  tab = open_with("")
  var named = Set<Kind>()
  for seed in 0..15 {
    var text = made_up_layout(seed).text
    for kind in Kind.all {
      text = text.replace("{kind.name}A", "{kind.prefix}-".pad_end(20, fill: 'W'))
    }

    set_text(tab, text)
    design = Design(text)
    sheet = arrange(design, design.folded)
    pieces = design.folded.map(item => item.card.piece).filter(piece => piece.model != "")
    for piece in pieces.filter(it => it.model.size == 20) { named.add(piece.kind) }
    expect tab.texts(css(".model")).filter(it => it != "") == pieces.map(piece => piece.model)

    // A bus is drawn up to 2 either side of its path.
    wires = wires_in(tab, Map()).map(it => Stretch { ..it, left: it.left - 2, right: it.right + 2 })
    others = wires + areas_of(".symbol, .fold, .reading, text:not(.model)", tab, sheet)
    names = areas_of(".model", tab, sheet)
    expect names.size == pieces.size
    for at, name in names {
      expect name.right < sheet.width
      expect (others + names[..at]).filter(other => other.touches(name)) == []
    }

    check_wires(design, tab)
  }

  expect named.size == 6
}

test "a piece is stamped with its verdict and Caution or Spare, clear of the wires and all else"
    with test_tabs {
  set_time_limit(180s)
  tab = open_with("")
  var seen = Set<Text>()
  var texts =
    Example.all.map(it => "{it.source}") + List.filled_by(15, seed => made_up_farm(seed).text)
  texts.push(with_mppt_figures("{with_spares}\n  mppt Other"))
  for text in texts {
    set_text(tab, text)
    design = Design(text)
    words = design.folded.map(item => {
      var said = List<Text>()
      if item.verdict != :within { said.push(item.verdict.title) }
      if not item.cautions.is_empty() { said.push("Caution") }
      if item.card.piece.kind == :mppt and item.card.piece.held_count == 0 { said.push("Spare") }
      said
    })

    for said in words { seen.add(said.join(" ")) }
    expect tab.texts(css(".stamp")) == words.flat_map(said => said)
    if tab.count(css(".stamp")) == 0 { continue }

    // A reading is the line just above, so it's nearer than `areas_of` can tell.
    readings = tab.bounding_boxes(css(".reading"))
    expect not tab.bounding_boxes(css(".stamp"))
      .any(it => readings.any(other => other.overlaps(it)))

    sheet = arrange(design, design.folded)
    wires = wires_in(tab, Map()).map(it => Stretch { ..it, left: it.left - 2, right: it.right + 2 })
    others = wires + areas_of(".symbol, .fold, text:not(.stamp, .reading *)", tab, sheet)
    stamps = areas_of(".stamp", tab, sheet)
    for at, stamp in stamps {
      expect stamp.right < sheet.width
      expect (others + stamps[..at]).filter(other => other.touches(stamp)) == []
    }
  }

  expect seen.size == 3 * 2 + 2  // Nothing can overload a spare.
}
