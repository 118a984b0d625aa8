// Opens the page, and reads back what it shows.
import json
import test_tabs { BrowserTab, css, open_blank_tab }

// The text goes in by way of storage, since typing it a key at a time is slow. It's put where
// earlier versions kept it, since a test can't write to `:unsent` before the page is open.
pub fn open_with(text: Str) -> BrowserTab {
  tab = open_blank_tab()
  tab.store(:local, "description", json.encode<Text>(text))
  tab.visit("/")
  tab
}

// The page hears this as an edit in another tab, which is much quicker than typing.
pub fn set_text(tab: BrowserTab, text: Str) {
  tab.store(:unsent, "description", json.encode<Text>(text))
}

pub fn shown_totals(tab: BrowserTab) -> List<Text> { tab.texts(css(".totals dd")) }

pub fn drawn_tags(tab: BrowserTab) -> List<Text> { tab.texts(css(".node .tags")) }

// A mark is drawn in pieces, one for each color, so this leaves out the spaces.
pub fn marked_words(tab: BrowserTab) -> Text {
  tab.texts(css(".is-marked")).join("").replace(" ", "")
}
