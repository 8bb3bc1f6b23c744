// Steps and questions that the page's tests share.
import test_tabs { BrowserTab, css, open_tab }
import ./design { Design }
import ./link
import ./stitch { Stitch }

pub fn open_design(design: Design) -> BrowserTab { open_tab("/#{link.fragment_for(design)}") }

pub fn cell(round: Int, stitch: Int) -> Text {
  css("[aria-label='Round {round}, stitch {stitch}']")
}

// Presses a key for each character, and Enter for a space.
pub fn type_keys(tab: BrowserTab, keys: Str) {
  for key in keys.chars {
    tab.press(if key == ' ' { "enter" } else { "{key}" })
  }
}

// Reads a round back from its drawing, in the symbols that would type it.
pub fn drawn_round(tab: BrowserTab, round: Int) -> Text {
  cells = "[aria-label^='Round {round}, stitch']"
  (before, repeat) =
    (tab.count(css(".part:first-child {cells}")), tab.count(css(".repeat {cells}")))
  var symbols = ""
  for number in 1..=tab.count(css(cells)) {
    glyph = tab.attribute(css("[aria-label='Round {round}, stitch {number}'] svg"), "class") else ""
    stitch = Stitch.all.first_where(each => glyph.words().list().has("glyph-{each.name}"))
    symbols.add(stitch?.symbol else "?")
  }

  "{symbols[..before]}[{symbols[before..before + repeat]}]{symbols[before + repeat..]}"
}

pub fn cursor_place(tab: BrowserTab) -> Text { tab.attribute(css("#cursor"), "aria-label") else "" }

pub fn enter(tab: BrowserTab, field: Str, text: Str) {
  tab.type(field, text)
  tab.press("enter")
}
