import test_tabs { BrowserTab, css, open_tab }
import ./helpers { cell, enter, type_keys }

with test_tabs

fn drawn(tab: BrowserTab, layer: Str) -> Text {
  tab.attribute(css("aside .hat .{layer}"), "d") else ""
}

test "choosing a size shows its measurements" {
  tab = open_tab("/")
  expect tab.texts(css(".figures dd"))
    == ["10.00 in", "10 repeats", "4.64 in", "51 rounds", "80", "for a head of 11.50 in"]
  tab.click("24 weeks")
  expect tab.texts(css(".figures dd"))
    == ["8.00 in", "8 repeats", "3.55 in", "39 rounds", "64", "for a head of 8.50 in"]
}

test "the picture follows the chart and the size" {
  tab = open_tab("/")
  expect drawn(tab, "holes") == ""
  tab.click(cell(6, 1))
  type_keys(tab, "o/")

  // There's a hole in each of the five repeats at the front, for each of the body's six turns.
  holes = drawn(tab, "holes").bytes.count(byte => byte == 'M')
  expect holes == 30
  tab.click("24 weeks")
  expect drawn(tab, "holes").bytes.count(byte => byte == 'M') == 16
}

test "a hat's name is saved without the spaces around it, and one that's only spaces is ignored" {
  tab = open_tab("/")
  for name in ["  Wren  ", "   "] {
    enter(tab, "Name of the hat", name)
    tab.reload()
    expect tab.value("Name of the hat") == "Wren"
  }
}

test "a yarn is chosen, and can be undone" {
  tab = open_tab("/")
  tab.click("Main color: Sky")
  expect (tab.attribute(css("aside .hat"), "style") else "").contains("#9cc6e6")
  tab.click("Undo")
  expect tab.attribute("Main color: Cream", "aria-pressed") == "true"
  tab.click("Contrast color: Leaf")
  expect tab.attribute("Contrast color: Leaf", "aria-pressed") == "true"
  expect tab.attribute("Main color: Cream", "aria-pressed") == "true"
}
