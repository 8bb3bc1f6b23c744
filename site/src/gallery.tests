import json
import test_tabs { TabStorageArea, css, open_tab }
import ./examples
import ./helpers {
  cell, click_in_my_hats, drawn_round, enter, pattern_lines, saved_text, type_keys,
}
import ./link
import ./shelf { Shelf }

with test_tabs

test "the open hat, its chart, its size and the wording outlast a reload" {
  tab = open_tab("/")
  click_in_my_hats(tab, "Open Sailor Stripes")
  enter(tab, "Name of the hat", "Ahoy")
  tab.click(cell(6, 2))
  type_keys(tab, "o\\")
  tab.click("24 weeks")
  tab.click("Pattern")
  tab.click("Spelled out")
  tab.reload()
  expect tab.value("Name of the hat") == "Ahoy" and drawn_round(tab, 6) == "p[o\\kkkk]p"
  tab.click("Pattern")
  expect pattern_lines(tab)[2]
    == "Round 6: purl 1, [yarn over, slip slip knit, knit 4] 9 times, purl 1."
}

test "a new hat and a copy leave the others alone, even after Undo" {
  tab = open_tab("/")
  click_in_my_hats(tab, "Copy Little Hearts")
  tab.click(cell(6, 1))
  type_keys(tab, "p")
  click_in_my_hats(tab, "New hat")
  expect tab.is_disabled("Undo") and tab.is_visible("Shape a crown")
  click_in_my_hats(tab, "Open Little Hearts")
  expect drawn_round(tab, 6) == "[kkkkkkkk]"
  click_in_my_hats(tab, "Open Little Hearts copy")
  expect drawn_round(tab, 6) == "[pkkkkkkk]"
}

test "going back to an earlier hat ends Undo, and that hat is the one that a reload opens" {
  tab = open_tab("/")
  click_in_my_hats(tab, "Open Sailor Stripes")
  tab.click("Main color: Sky")
  expect not tab.is_disabled("Undo")
  click_in_my_hats(tab, "Open Snowdrop Lace")
  expect tab.is_disabled("Undo")
  tab.reload()
  expect tab.value("Name of the hat") == "Snowdrop Lace"
}

test "deleting one hat leaves another open" {
  tab = open_tab("/")
  click_in_my_hats(tab, "Open Sailor Stripes")
  click_in_my_hats(tab, "Delete Pumpkin Seed")
  tab.click("Delete")
  expect tab.texts(css(".gallery .name")) == ["Little Hearts", "Snowdrop Lace", "Sailor Stripes"]
  tab.click("Close")
  expect tab.value("Name of the hat") == "Sailor Stripes"
}

test "deleting asks first, and leaves the last hat" {
  tab = open_tab("/")
  click_in_my_hats(tab, "Delete Little Hearts")
  tab.click("Cancel")
  expect tab.count(css(".gallery li")) == 4
  for name in ["Little Hearts", "Pumpkin Seed", "Sailor Stripes"] {
    tab.click("Delete {name}")
    tab.click("Delete")
  }

  expect tab.is_disabled("Delete Snowdrop Lace")
  tab.click("Close")
  expect tab.value("Name of the hat") == "Snowdrop Lace"
}

test "two tabs work on their own hats, and Undo never erases the other's work" {
  (first, second) = (open_tab("/"), open_tab("/"))
  click_in_my_hats(second, "Open Snowdrop Lace")
  first.click(cell(6, 1))
  type_keys(first, "p")
  second.click(cell(6, 1))
  type_keys(second, "t")
  expect drawn_round(first, 6) == "[pkkkkkkk]" and drawn_round(second, 6) == "[tkkkkk]"

  type_keys(first, "p")
  click_in_my_hats(second, "Open Little Hearts")
  second.click(cell(6, 8))
  type_keys(second, "c")
  expect drawn_round(first, 6) == "[ppkkkkkc]" and first.is_disabled("Undo")
}

test "a hat that another tab deletes gives way to one that's left" {
  (first, second) = (open_tab("/"), open_tab("/"))
  first.click(cell(21, 1))
  click_in_my_hats(second, "Delete Little Hearts")
  second.click("Delete")
  expect first.value("Name of the hat") == "Snowdrop Lace"
}

test "saved text that can't be read doesn't stop the page" {
  tab = open_tab("/")
  tab.store(:local, "hats", `{"projects":[],"next_id":1,"last_opened":0}`)
  tab.reload()
  expect tab.value("Name of the hat") == "Little Hearts"
}

test "the page says so when it shows the examples in place of hats that it can't read" {
  tab = open_tab("/")
  enter(tab, "Name of the hat", "Mine")
  expect not tab.has_text(css("body"), "couldn't be read")

  // A later release might add a yarn.
  tab.store(:unsent, "hats", saved_text(tab).replace("leaf", "teal"))
  tab.reload()
  expect tab.has_text(css("body"), "couldn't be read")
}

test "hats that can't be read can be downloaded, however the page comes on them" {
  set_time_limit(2m)
  good = json.encode(Shelf.with_examples())
  var browsers = 0
  for text in [good[..good.size / 2], good.replace("leaf", "teal"), good.replace("[/]", "[?]")] {
    for area in [TabStorageArea.local, :unsent] {
      // Following a link saves at once. With no address, the page is open when the text arrives.
      for address in ["/?again", "/?again#{link.fragment_for(examples.blank())}", ""] {
        browsers += 1
        tab = open_tab("/", browser: "browser{browsers}")
        tab.store(area, "hats", text, is_heard: address.is_empty())
        if not address.is_empty() { tab.visit(address) }
        tab.click("24 weeks")
        tab.click("Download them")
        expect tab.downloads().map(file => file.text()) == [text]
      }
    }
  }
}
