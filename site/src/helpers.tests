// Steps and questions that the page's tests share.
import json
import test_tabs { BrowserTab, css, open_tab }
import ./chart { Chart }
import ./design { Design }
import ./examples
import ./link
import ./shelf { Shelf }
import ./sizing { Gauge, HeadSize }
import ./stitch { Stitch }

pub fn link_to(design: Design) -> Text { "/#{link.fragment_for(design)}" }

pub fn open_design(design: Design) -> BrowserTab { open_tab(link_to(design)) }

// At this gauge, 28 weeks and 32 weeks both get four repeats, and work the body once.
pub fn open_chunky_hat() -> BrowserTab {
  open_design(Design {
    name: "Chunky",
    chart: Chart.of(
      brim: "[kpkpkpkpkpkp] ".repeat(4),
      body: "[kkkkkkkkkkkk] ".repeat(16),
      crown: "[kk/kk/kk/] [k/k/k/] [///] [kkk] [a]",
    ),
    gauge: Gauge { stitches: 5, rounds: 7 },
  })
}

// Little Hearts in one size, under other names.
pub fn hearts_named(hat: Str, size: Str) -> Design {
  Design { ..examples.all()[0], name: hat, sizes: [HeadSize { name: size, head: 10, height: 4 }] }
}

pub fn open_sizes(address: Str = "/") -> BrowserTab {
  tab = open_tab(address)
  tab.click("Sizes")
  tab
}

pub fn click_in_my_hats(tab: BrowserTab, button: Str) {
  tab.click("My hats")
  tab.click(button)
}

// Presses Share, and gives its link as an address for a tab.
pub fn shared_link(tab: BrowserTab) -> Text {
  tab.click("Share")
  "/#{(tab.copied() else "").cut('#').1 else panic("no link was copied")}"
}

pub fn saved_text(tab: BrowserTab) -> Text {
  tab.stored(:unsent, "hats") else panic("nothing is saved")
}

pub fn saved_shelf(tab: BrowserTab) -> Shelf { json.decode<Shelf>(saved_text(tab)) }

pub fn cell(round: Int, stitch: Int) -> Text {
  css("[aria-label='Round {round}, stitch {stitch}']")
}

// Presses a key for each character, and Enter for a space.
pub fn type_keys(tab: BrowserTab, keys: Str) {
  for key in keys.chars {
    tab.press(if key == ' ' { "enter" } else { "{key}" })
  }
}

pub fn type_in_round(tab: BrowserTab, round: Int, keys: Str) {
  tab.click("Chart")
  tab.click(cell(round, 1))
  type_keys(tab, keys)
}

// Reads a round back from its drawing, in the symbols that would type it.
pub fn drawn_round(tab: BrowserTab, round: Int) -> Text {
  cells = "[aria-label^='Round {round}, stitch']"
  (before, repeat) =
    (tab.count(css(".part:first-child {cells}")), tab.count(css(".repeat {cells}")))
  var symbols = ""
  for number in 1..=tab.count(css(cells)) {
    glyph = tab.attribute(css("[aria-label='Round {round}, stitch {number}'] svg"), "class") else ""
    stitch = Stitch.all.first_where(each => glyph.words().list().has("glyph-{each.name}"))
    symbols.add(stitch?.symbol else "?")
  }

  "{symbols[..before]}[{symbols[before..before + repeat]}]{symbols[before + repeat..]}"
}

pub fn cursor_label(tab: BrowserTab) -> Text { tab.attribute(css("#cursor"), "aria-label") else "" }

pub fn enter(tab: BrowserTab, field: Str, text: Str) {
  tab.type(field, text)
  tab.press("enter")
}

// One column of the table of sizes.
pub fn outcomes(tab: BrowserTab, column: Str) -> List<Text> {
  tab.texts(css("[data-field='{column}']"))
}

pub fn show_several(tab: BrowserTab) -> BrowserTab {
  tab.click("Pattern")
  tab.click("Several sizes")
  tab
}

// The names of the ticked sizes, by their boxes.
pub fn ticked(tab: BrowserTab) -> List<Text> {
  tab.texts(css(".ticks label")).filter(name => tab.is_checked("Include {name}"))
}

pub fn summary(tab: BrowserTab) -> List<Text> { tab.texts(css(".summary li")) }

// The pattern's lines, from its cast-on to its finish.
pub fn pattern_lines(tab: BrowserTab) -> List<Text> { tab.texts(css(".line")) }

pub fn copied_pattern(tab: BrowserTab) -> Text {
  tab.click("Copy text")
  tab.copied() else panic("no pattern was copied")
}

// Chooses a size, goes to Knit along, and marks so many more rounds as done.
pub fn knit_in(tab: BrowserTab, size: Str, rounds: Int) {
  tab.click(size)
  tab.click("Knit along")
  for _ in 0..rounds { tab.click("Round done") }
}

// Such as "8 of 51 rounds done, in size 32 weeks".
pub fn tally(tab: BrowserTab) -> Text {
  [line] = tab.texts(css(".tally")) else panic("there isn't just one tally")
  line
}

pub fn rounds_done(tab: BrowserTab) -> Int {
  tally(tab).cut(' ').0.to_int() else panic("the tally has no count")
}

// How many rounds are done in each size, from the first to the last.
pub fn places(tab: BrowserTab) -> Text {
  tab.click("Knit along")
  var done = List<Text>()
  for number in 1..=tab.count(css("aside .sizes button")) {
    tab.click(css("aside .sizes button:nth-child({number})"))
    done.push("{rounds_done(tab)}")
  }

  done.join(" ")
}

// What Knit along says to do now.
pub fn prompt_lines(tab: BrowserTab) -> List<Text> { tab.texts(css(".now > *")) }

pub fn warns_of_changed_rounds(tab: BrowserTab) -> Bool {
  tab.click("Knit along")
  tab.is_visible(
    "Rounds that you've already knitted have changed, so check your work against the pattern before you go on."
  )
}
