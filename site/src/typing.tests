// What's typed in a field goes to the size and the hat that it was typed for, or nowhere.
import test_tabs { BrowserTab, css, open_tab }
import ./helpers { enter }

with test_tabs

const usual: List<Text> = [
  "24 weeks 8.50 3.50",
  "28 weeks 10.00 4.00",
  "32 weeks 11.50 4.50",
  "36 weeks 12.75 5.00",
  "Full term 14.00 5.50",
]

// Only Chromium has an undo of its own, and measuring the page moves a test there.
fn open_in_chromium() -> BrowserTab {
  tab = open_tab("/")
  _ = tab.bounding_box(css("main"))
  tab.click("Sizes")
  tab
}

fn retype(tab: BrowserTab, field: Str, text: Str) {
  tab.press_in(field, "ctrl+a")
  tab.press("backspace")
  for key in text.chars {
    tab.press(if key == ' ' { "space" } else { "{key}" })
  }

  tab.press("enter")
}

// Each size's name, head and height, as the table shows them.
fn rows(tab: BrowserTab) -> List<Text> {
  List.filled_by(tab.count(css("tbody tr")), row => {
    cells = [1, 2, 3].map(at => css("tbody tr:nth-child({row + 1}) > :nth-child({at}) input"))
    cells.map(field => tab.value(field)).join(" ")
  })
}

fn saved_rows(tab: BrowserTab) -> List<Text> {
  tab.click("Pattern")
  tab.reload()
  tab.click("Sizes")
  rows(tab)
}

fn open_hat(tab: BrowserTab, name: Str) {
  tab.click("My hats")
  tab.click("Open {name}")
}

test "Ctrl+Z in a name after a sort leaves every other size alone" {
  set_time_limit(2m)
  tab = open_in_chromium()
  tab.click("Add a size")
  enter(tab, "Head for New size", "7.5")
  retype(tab, "Name of size 6", "22 weeks")
  tab.click("Sort smallest first")
  tab.click("Name of size 1")
  tab.press("ctrl+z")
  expect saved_rows(tab) == ["22 weeks 7.50 4.50"] + usual
}

test "Ctrl+Z in another hat's field changes neither hat" {
  set_time_limit(2m)
  tab = open_in_chromium()
  retype(tab, "Name of size 1", "Micro")
  open_hat(tab, "Pumpkin Seed")
  tab.click("Stitches per inch")
  tab.press("ctrl+z")
  expect saved_rows(tab) == usual and tab.value("Name of the hat") == "Pumpkin Seed"
  open_hat(tab, "Little Hearts")
  expect rows(tab) == ["Micro 8.50 3.50"] + usual[1..]
}

test "Ctrl+Z in a name after a removal leaves the next size alone" {
  set_time_limit(2m)
  tab = open_in_chromium()
  retype(tab, "Name of size 1", "Micro")
  tab.click("Remove Micro")
  tab.click("Name of size 3")
  tab.press("ctrl+z")
  expect saved_rows(tab) == usual[1..]
}
