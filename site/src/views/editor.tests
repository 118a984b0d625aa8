import test_tabs { BrowserTab, css, open_tab }
import ../examples { Example }
import ../testing/browsing { drawn_tags, marked_words, open_with, shown_totals }
import ../testing/farms { one_transformer, small_farm, with_short_tags }

with test_tabs

test "an overload is marked in the text, until it's mended" {
  tab = open_with(small_farm)
  expect marked_words(tab) == "max40A" + "exceptINV1.JB2:4strings"
  expect tab.is_visible("Line 8: Overloaded")
    and tab.is_visible("Line 7: Unchecked")
    and tab.count(css(".flag")) == 2
  tab.paste("Description", "\nexcept INV1.JB2: use Big\nbox Big: max 600 V, max 50 A")
  expect marked_words(tab) == "" and tab.count(css(".flag")) == 1
}

test "an overloaded junction box is drawn and marked as a box is" {
  tab = open_with("junction box of 3 strings of 3 panels\npanel: isc 10 A\nJunction Box: max 20 A")
  expect shown_totals(tab) == ["9", "? kW", "? V", "1", "12", "0"]
  expect tab.texts(css(".node.is-overloaded .tags")) == ["JB1"]
  expect tab.texts(css(".model")).join("") == ""
  expect marked_words(tab) == "junctionboxof3stringsof3panels" + "max20A"
}

test "findings are listed worst first, and each leads to its piece" {
  tab = open_with(small_farm)
  expect tab.texts(css(".findings :is(.pill, strong)"))
    == ["Overloaded", "1 box B", "Unchecked", "7 strings"]
  expect tab.texts(css(".findings p")) == [
    "Design current is 50 A, which is 10 A over the rating of 40 A.",
    "No rating is stated in V. No rating is stated in A.",
  ]
  tab.click("INV1.JB2.S1–4")
  expect tab.texts(css(".inspector h2")) == ["INV1.JB2.S1–4"]
}

test "a flag is level with its line, however far down, and leads to its piece" {
  tab = open_with("\n".repeat(80) + "box of 2 strings\nbox: max 1 input")
  (flag, line) = (tab.bounding_box("Line 81: Overloaded"), tab.bounding_boxes(css(".is-marked"))[0])
  expect (flag.y + flag.height / 2.0 - line.y - line.height / 2.0).abs() < 2.0
  tab.click("Line 81: Overloaded")
  expect tab.texts(css(".inspector h2")) == ["JB1"]
}

test "a mistake takes the place of the findings and their marks" {
  tab = open_with(small_farm)
  tab.paste("Description", "\nstring: max 20")
  expect tab.is_visible("Give this figure's unit as V or A.") and marked_words(tab) == "max20"
  expect tab.count(css(".findings, .flag, #cold")) == 0
}

// 18 panels give 700.2 V × (1 + 0.0025 × 57) = 799.98 V at −32 °C, and the inverter takes 800 V.
test "the slider rewrites the cold morning, and finds the degree at which the inverter fails" {
  tab = open_with(Example.barn.source)
  tab.type("Coldest morning", "-32")
  expect tab.is_visible("Every piece is within its stated ratings.")
  tab.type("Coldest morning", "-33")
  expect shown_totals(tab)[2..4] == ["801.7 V", "1"] and tab.is_visible("−33 °C")
  expect not tab.is_visible("Every piece is within its stated ratings.")
  expect tab.value("Description") == Example.barn.source.replace("cold -15 C", "cold -33 C")
}

test "the slider and the marks find their words after a pasted byte order mark" {
  tab = open_with("")
  tab.paste("Description", "\u{feff}{small_farm}")
  tab.type("Coldest morning", "-20")
  expect tab.value("Description") == "\u{feff}{small_farm.replace("-15 C", "-20 C")}"
  tab.type("Description", "")
  tab.paste("Description", "\u{feff}box: max 20")
  expect marked_words(tab) == "max20"
}

test "a finding about many groups names three, until it's asked for the rest" {
  tab = open_with("box\nbox of box\nbox of 2 boxes")
  expect tab.texts(css(".findings :is(strong, button)"))
    == ["6 boxes", "JB1", "JB2", "JB2.JB1", "2 more"]
  tab.click("2 more")
  expect tab.texts(css(".findings button"))[3..] == ["JB3", "JB3.JB1–2"]
}

test "a no-break space takes one column, and a tab goes on to every fourth" {
  tab = open_with("box: max 0 inputs\n")
  tab.paste(
    "Description",
    "inverter\n    box of box\n{each("\t", "  \t", "\u{a0} \u{a0} ")}box of box",
  )
  words = tab.bounding_boxes(css(".is-marked", text: "box of box"))
  expect words.size == 2 and (words[0].x - words[1].x).abs() < 1.0
}

test "a finding and a flag have short tags, and lead to their piece" {
  tab = open_with(with_short_tags("{one_transformer}\nexcept T1.INV2.JB3: 7 strings"))
  expect tab.texts(css(".findings :is(button, p)"))
    == ["INV2.JB3", "Design current is 105 A, which is 5 A over the rating of 100 A."]
  expect tab.attribute("Line 4: Overloaded", "data-tip") == "Overloaded: INV2.JB3"
  tab.click(each("INV2.JB3", "Line 4: Overloaded"))
  expect tab.texts(css(".inspector h2")) == ["INV2.JB3"]
}

test "the slider leaves short tags as they are" {
  text = with_short_tags(one_transformer)
  tab = open_with(text)
  tags = drawn_tags(tab)
  tab.type("Coldest morning", "-5")
  expect tab.value("Description") == text.replace("cold -15 C", "cold -5 C")
  expect drawn_tags(tab) == tags and tags[1] == "INV1–2"
}

// Whether the whole height of a line is inside both the text's frame and the window.
fn is_in_view(tab: BrowserTab, line: Int, window_height: Int) -> Bool {
  (row, frame) = (tab.bounding_box(css(row_of(line))), tab.bounding_box(css(".text")))
  max(frame.y, 0.0) - 1.0 <= row.y
    and row.y + row.height <= min(frame.y + frame.height, F64(window_height)) + 1.0
}

fn row_of(line: Int) -> Text { ".text :nth-child({line} of .code-line)" }

// It finds the caret by typing there.
fn line_with_caret(tab: BrowserTab) -> Int? {
  tab.press("@")
  text = tab.value("Description")
  tab.press("backspace")
  text.lines().find_where(line => line.has('@')).map(it => it + 1)
}

test "one press of a piece's Line button shows that line, with the caret on it" {
  set_time_limit(120s)
  (width, height) = each((1366, 650), (1440, 900), (390, 800))
  tab = open_tab("/")
  tab.resize(width, height)
  tab.click("T1, Unchecked")
  tab.click("Line 4")
  expect is_in_view(tab, 4, height) and line_with_caret(tab) == 4
}

test "so does one press of the button beside a mistake" {
  set_time_limit(120s)
  (width, height) = each((1440, 900), (390, 800))
  tab = open_tab("/")
  tab.resize(width, height)
  tab.add_file("farm.txt", "text/plain", "{"box\n".repeat(40)}bx\n{"box\n".repeat(40)}")
  tab.type(css("input[type=file]"), "farm.txt")
  tab.click("Line 41")
  expect is_in_view(tab, 41, height) and line_with_caret(tab) == 41
}

fn starts_in_view(tab: BrowserTab, line: Int) -> Bool {
  tab.bounding_box(css(row_of(line))).x >= tab.bounding_box(css(".code-field")).x
}

// Whether the end of a line's marked words is between the sides of the field.
fn ends_in_view(tab: BrowserTab, line: Int) -> Bool {
  marks = tab.bounding_boxes(css("{row_of(line)} .is-marked"))
  (last, field) = (marks[marks.size - 1], tab.bounding_box(css(".code-field")))
  field.x <= last.x and last.x + last.width <= field.x + field.width + 1.0
}

// Each button that moves the caret, with what's on line 41 and the line that the button leads to.
table Jump   | label: Str         | words: Str         | line: Int {
  piece      | "Line 41"          | "box of 2 strings" | 41
  wide_piece | "Line 41"          | "box of 2 strings Longer-than-the-field-is-wide-on-a-laptop-or-a-phone" | 41
  mistake    | "Line 41"          | "bx"               | 41
  exception  | "Add an exception" | "box of 2 strings" | 83
}

test "a button that moves the caret shows it, wherever the caret and the text were left" {
  set_time_limit(240s)
  (width, height) = each((1366, 650), (390, 800))
  jump = Jump.all[each(0..4)]
  comments = "# {"wide ".repeat(40)}\n".repeat(40)
  tab = open_with("{comments}{jump.words}\n{comments}box: max 1 input")
  tab.resize(width, height)
  if jump != :mistake { tab.click("JB1, Overloaded") }

  // With no keys, the caret is still where the last press put it.
  for (keys, right, down) in [
    ("ctrl+home end", 0.0, 0.0),
    ("ctrl+end up up up end", 0.0, 0.0),
    ("", 100.0, -3000.0),
  ] {
    tab.focus("Description")
    for key in keys.words() { tab.press(key) }
    tab.scroll_by(css(".code-field"), right, 0.0)
    tab.scroll_by(css(".text"), 0.0, down)
    tab.click(jump.label)
    expect is_in_view(tab, jump.line, height)
    expect jump == :exception or ends_in_view(tab, jump.line)
    expect jump == :wide_piece or starts_in_view(tab, jump.line)
    expect line_with_caret(tab) == jump.line
  }
}
