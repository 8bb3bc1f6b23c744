// What's typed in a field goes to the size and the hat that it was typed for, or nowhere.
import json
import test_tabs { BrowserTab, css, open_blank_tab }
import ./chart { Chart }
import ./design { Design }
import ./helpers { cell, click_in_my_hats, enter, link_to, open_sizes, saved_shelf, type_keys }
import ./project { Project }
import ./shelf { Shelf }
import ./sizing { HeadSize, Inches }

with test_tabs

const usual: List<Text> = [
  "24 weeks 8.50 3.50",
  "28 weeks 10.00 4.00",
  "32 weeks 11.50 4.50",
  "36 weeks 12.75 5.00",
  "Full term 14.00 5.50",
]

// Only Chromium has an undo of its own, and measuring the page moves a test there.
fn open_in_chromium(address: Str = "/") -> BrowserTab {
  tab = open_sizes(address: address)
  _ = tab.bounding_box(css("main"))
  tab
}

fn retype(tab: BrowserTab, field: Str, text: Str) {
  tab.press_in(field, "ctrl+a")
  tab.press("backspace")
  for key in text.chars {
    tab.press(if key == ' ' { "space" } else { "{key}" })
  }

  tab.press("enter")
}

// The columns are a size's name, its head and its height.
fn size_field(row: Int, column: Int) -> Text {
  css("tbody tr:nth-child({row + 1}) > :nth-child({column + 1}) input")
}

fn rows(tab: BrowserTab) -> List<Text> {
  List.filled_by(tab.count(css("tbody tr")), row => row_text(tab, row))
}

fn row_text(tab: BrowserTab, row: Int) -> Text {
  [0, 1, 2].map(column => tab.value(size_field(row, column))).join(" ")
}

fn saved_rows(tab: BrowserTab) -> List<Text> {
  tab.click("Pattern")
  tab.reload()
  tab.click("Sizes")
  rows(tab)
}

test "Ctrl+Z in a name after a sort leaves every other size alone" {
  set_time_limit(2m)
  tab = open_in_chromium()
  tab.click("Add a size")
  enter(tab, "Head for New size", "7.5")
  retype(tab, "Name of size 6", "22 weeks")
  tab.click("Sort smallest first")
  tab.click("Name of size 1")
  tab.press("ctrl+z")
  expect saved_rows(tab) == ["22 weeks 7.50 4.50"] + usual
}

test "Ctrl+Z in another hat's field changes neither hat" {
  set_time_limit(2m)
  tab = open_in_chromium()
  retype(tab, "Name of size 1", "Micro")
  click_in_my_hats(tab, "Open Pumpkin Seed")
  tab.click("Stitches per inch")
  tab.press("ctrl+z")
  expect saved_rows(tab) == usual and tab.value("Name of the hat") == "Pumpkin Seed"
  click_in_my_hats(tab, "Open Little Hearts")
  expect rows(tab) == ["Micro 8.50 3.50"] + usual[1..]
}

test "Ctrl+Z in a name after a removal leaves the next size alone" {
  set_time_limit(2m)
  tab = open_in_chromium()
  retype(tab, "Name of size 1", "Micro")
  tab.click("Remove Micro")
  tab.click("Name of size 3")
  tab.press("ctrl+z")
  expect saved_rows(tab) == usual[1..]
}

// It's quick to draw, and its sizes are out of order.
fn small_hat(name: Str) -> Design {
  sizes = List.filled_by(3, at => HeadSize { name: "S{at}", head: Inches(4 - at), height: 1 })
  Design { name, chart: Chart.of(body: "[k]"), sizes }
}

// Every field that Sizes shows, whatever its label.
fn all_fields(tab: BrowserTab) -> List<Text> {
  gauge = List.filled_by(3, at => css(".gauge label:nth-child({at + 1}) input"))
  cells = List.filled_by(3 * tab.count(css("tbody tr")), at => size_field(at / 3, at % 3))
  fields = ["Name of the hat"] + gauge + cells
  expect fields.size == tab.count(css("input"))
  fields
}

// The clicks that come between the typing and the undoing.
const errands: List<List<Text>> = [
  [],
  ["Undo", "Undo"],
  ["Sort smallest first"],
  ["Remove 10"],
  ["My hats", "Open Pumpkin Seed"],
  ["My hats"],
]

test "whatever has been typed and done since, the keys for undo and redo change no other field" {
  set_time_limit(5m)
  for errand in errands {
    tab = open_in_chromium(address: link_to(small_hat("Small")))
    for at, field in all_fields(tab) { retype(tab, field, "{14 - at}") }
    for label in errand { tab.click(label) }

    fields = all_fields(tab)
    if not tab.is_visible(css(".gallery")) { tab.focus("Rounds per inch") }
    others = fields.filter(field => not tab.is_focused(field))
    shown = others.map(field => tab.value(field))
    for key in ["ctrl+z", "ctrl+shift+z", "ctrl+y"] {
      for _ in 0..8 { tab.press(key) }
      expect others.map(field => tab.value(field)) == shown
    }

    tab.close()
  }
}

test "what's typed for a size doesn't go to the one that another tab sorts into its row" {
  first = open_sizes()
  first.click("Add a size")
  enter(first, "Name of size 6", "22 weeks")
  enter(first, "Head for 22 weeks", "7.5")
  second = open_sizes()
  second.type(each("Head for 24 weeks", "Height for 24 weeks", "Name of size 1"), "9")
  first.click("Sort smallest first")
  second.press("enter")
  expect saved_rows(second) == ["22 weeks 7.50 4.50"] + usual
}

test "what's typed for a size doesn't go to the next, when another tab removes an earlier one" {
  (first, second) = (open_sizes(), open_sizes())
  second.type(each("Head for 28 weeks", "Height for 28 weeks", "Name of size 2"), "9")
  first.click("Remove 24 weeks")
  second.press("enter")
  expect saved_rows(second) == usual[1..]
}

// Two tabs on the first of two hats, which are alike but for their names.
fn open_twice() -> (BrowserTab, BrowserTab) {
  projects = [Project(0, small_hat("Mine")), Project(1, small_hat("Other"))]
  blank = open_blank_tab()
  blank.store(:local, "hats", json.encode(Shelf { projects, next_id: 2, last_opened: 0 }))
  (open_sizes(), open_sizes())
}

fn saved_designs(tab: BrowserTab) -> List<Design> {
  saved_shelf(tab).projects.map(project => project.design)
}

table Entry | label: Str {
  hat_name  | "Name of the hat"
  stitches  | "Stitches per inch"
  rounds    | "Rounds per inch"
  stretch   | "Stretch to fit, in percent"
  size_name | "Name of size 1"
  head      | "Head for S0"
  height    | "Height for S0"
}

// A design as it should be once 9 is entered for Mine, or for its size S0.
fn with_nine(take design: Design, entry: Entry) -> Design {
  if design.name != "Mine" { return design }
  for edit size in design.sizes {
    if size.name != "S0" { continue }
    if entry == :size_name { size.name = "9" }
    if entry == :head { size.head = 9 }
    if entry == :height { size.height = 9 }
  }

  if entry == :hat_name { design.name = "9" }
  if entry == :stitches { design.gauge.stitches = 9 }
  if entry == :rounds { design.gauge.rounds = 9 }
  if entry == :stretch { design.ease = 9 }
  design
}

// Another tab's clicks, and whether they leave S0 of Mine where it was.
const interruptions: List<(List<Text>, Bool)> = [
  (["Add a size", "Remove S1", "Main color: Sky"], true),
  (["My hats", "Open Other", "Sort smallest first"], true),
  (["Sort smallest first"], false),
  (["Sort smallest first", "Undo"], false),
  (["Remove S0"], false),
  (["My hats", "Delete Mine", "Delete"], false),
]

test "whatever another tab does meanwhile, an entry goes where it was typed, or is dropped" {
  set_time_limit(5m)
  entry = Entry.all[each(0..Entry.all.size)]
  (clicks, leaves_it) = interruptions[each(0..interruptions.size)]
  (typing, other) = open_twice()
  typing.type(entry.label, "9")
  for label in clicks { other.click(label) }
  before = saved_designs(other)
  typing.press("enter")
  after = saved_designs(other)
  expect after == before.map(design => with_nine(design, entry))
    or (after == before and not leaves_it)
}

test "stitches that are typed for a hat that another tab deletes don't go to the next hat" {
  (typing, other) = open_twice()
  typing.click("Chart")
  typing.click(cell(1, 1))
  for label in ["My hats", "Delete Mine", "Delete"] { other.click(label) }
  type_keys(typing, "pp")
  expect saved_designs(other) == [small_hat("Other")]
}
