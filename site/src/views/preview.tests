import test_tabs { BrowserTab, css, open_tab, wait }
import ../testing/browsing { drawn_tags, open_with, shown_totals }
import ../testing/farms { two_inverters, with_spares }

with test_tabs

test "a group unfolds by its count, and folds again from any of its pieces" {
  tab = open_with("2 strings of 5 panels")
  expect tab.texts(css(".fold")) == ["×2", "×5"]
  tab.click("Unfold S1–2")
  expect drawn_tags(tab) == ["S1", "S1.P1–5", "S2", "S2.P1–5"] and shown_totals(tab)[0] == "10"
  expect tab.texts(css(".fold")) == ["fold", "×5", "fold", "×5"]
  tab.click("Fold S2 into S1–2")
  expect drawn_tags(tab) == ["S1–2", "S1–2.P1–5"]
  tab.press("enter")
  expect drawn_tags(tab).size == 4
}

test "the keyboard keeps its place when a group in a large drawing is unfolded" {
  tab = open_with("110 boxes of 2 strings")
  tab.click("Boxes")
  tab.press_in("Unfold JB100.S1–2", "enter")
  wait(1s)
  expect tab.is_focused("Fold JB100.S1 into JB100.S1–2")
}

test "by the keyboard, a group folds and unfolds over and over, whatever the drawing's size" {
  set_time_limit(120s)
  boxes = each(2, 199, 210)
  tab = open_with("{boxes} boxes\n3 strings")
  tab.click("Strings")
  tab.focus("Fold S{boxes + 3} into S{boxes + 1}–{boxes + 3}")
  for (key, strings) in [("enter", 1), ("space", 3), ("space", 1), ("enter", 3)] {
    tab.press(key)
    wait(1s)
    expect tab.count(css(".node")) == boxes + strings
  }
}

test "the whole farm unfolds to a level, and folds back whatever was toggled" {
  tab = open_with("2 boxes of 2 strings of 3 panels")
  tab.click("Strings")
  expect drawn_tags(tab).size == 2 + 4 + 4
    and tab.texts(css(".levels [aria-pressed=true]")) == ["Strings"]
  tab.click("Unfold JB2.S1.P1–3")
  expect drawn_tags(tab).size == 12 and tab.count(css(".levels [aria-pressed=true]")) == 0
  tab.click("Folded")
  expect drawn_tags(tab).size == 3
}

test "a farm unfolds down to its MPPTs, and one with none has no such choice or column" {
  tab = open_tab("/")
  expect tab.texts(css(".levels button")) == ["Folded", "Inverters", "Boxes", "Strings", "Panels"]
  expect not tab.texts(css(".heading")).any(it => it.equals_no_case_ascii("mppts"))
  tab.type("Description", two_inverters)
  expect drawn_tags(tab)[1] == "INV1–2.MPPT1–12"
  tab.click("MPPTs")
  expect drawn_tags(tab).size == 2 + 24 * 3
  expect drawn_tags(tab)[..3] == ["INV1", "INV1.MPPT1", "INV1.MPPT1.S1–2"]
}

test "all six choices of unfolding fit on a phone" {
  tab = open_with(with_spares)
  expect tab.texts(css(".levels button"))
    == ["Folded", "Inverters", "MPPTs", "Boxes", "Strings", "Panels"]
  for width in [320, 360, 390] {
    tab.resize(width, 800)
    expect not tab.overflows_horizontally(css("html"))
    expect not tab.overflows_horizontally(css(".levels"))
    for button in tab.bounding_boxes(css(".levels button")) {
      expect 0.0 <= button.x < button.x + button.width <= F64(width)
    }
  }
}

test "an unfolding that's too large to draw is refused" {
  tab = open_with("2 boxes of 9000 strings")
  tab.click("Boxes")
  tab.click(each("Strings", "Unfold JB1.S1–9000"))
  expect tab.has_text(css(".toasts"), "more than 1,500 symbols") and drawn_tags(tab).size == 4
}

test "a farm that outgrows its unfolding is shown folded, and can still be unfolded in part" {
  tab = open_with("2 strings of 2 panels\n")
  tab.click("Strings")
  tab.paste("Description", "9000 strings")
  expect drawn_tags(tab) == ["S1–2", "S1–2.P1–2", "S3–9002"]
  expect tab.texts(css(".levels [aria-pressed=true]")) == ["Folded"]
  tab.click("Unfold S1–2")
  expect drawn_tags(tab).size == 5
}

test "two steps of zoom double the drawing" {
  tab = open_tab("/")
  fitted = tab.bounding_box(css("#sheet")).width
  tab.click("Zoom in")
  tab.click("Zoom in")
  expect (tab.bounding_box(css("#sheet")).width - 2.0 * fitted).abs() < 1.0
}

test "a tall drawing can be shrunk to fit its frame" {
  tab = open_with("12 boxes")
  tab.click("Boxes")
  tab.click(css(".drawing-pane button:last-child"))
  expect (tab.bounding_box(css("#sheet")).height - tab.bounding_box(css("#drawing")).height).abs()
    < 1.0
}

const zoom_buttons: List<Text> = ["Zoom in", "Zoom out", "Show all"]

fn buttons_over(tab: BrowserTab, selector: Str) -> List<Text> {
  area = tab.bounding_box(css(selector))
  zoom_buttons.filter(label => {
    button = tab.bounding_box(label)
    area.x - button.width < button.x < area.x + area.width
      and area.y - button.height < button.y < area.y + area.height
  })
}

test "the drawing's title and its sentence can be read on the first screen" {
  tab = open_tab("/")
  tab.resize(1440, 900)
  for words in [".title-block .name", ".title-block .name + text"] {
    expect buttons_over(tab, words) == []
    area = tab.bounding_box(css(words))
    expect area.x + area.width <= 1440.0 and area.y + area.height <= 900.0
  }
}

// The frame clips the drawing, so this covers every farm, however it's zoomed or scrolled.
test "the zoom buttons show outside the drawing's frame, in large and small windows" {
  tab = open_tab("/")
  if each(false, true) { tab.click("T1, Unchecked") }
  windows = [(1920, 1080), (1440, 900), (1280, 720), (900, 600), (768, 1024), (390, 800)]
  for (width, height) in windows {
    tab.resize(width, height)
    expect buttons_over(tab, "#drawing") == []
    for label in zoom_buttons {
      button = tab.bounding_box(label)
      expect 0.0 <= button.x < button.x + button.width <= F64(width)
      expect 0.0 <= button.y < button.y + button.height <= F64(height)
    }
  }
}

test "a large drawing catches up once the typing pauses" {
  tab = open_with("210 boxes")
  tab.click("Boxes")
  tab.paste("Description", "\nstring")
  expect shown_totals(tab)[4] == "211"
  wait(400ms)
  expect drawn_tags(tab).last() == "S211"
}
