// What outlasts a reload, and what happens when the hats can't be saved or read.
import json
import test_tabs { TabStorageArea, css, open_tab }
import ./examples
import ./helpers {
  cell, click_in_my_hats, drawn_round, enter, pattern_lines, saved_text, type_keys,
}
import ./link
import ./shelf { Shelf }

with test_tabs

test "the open hat, its chart, its size and the wording outlast a reload" {
  tab = open_tab("/")
  click_in_my_hats(tab, "Open Sailor Stripes")
  enter(tab, "Name of the hat", "Ahoy")
  tab.click(cell(6, 2))
  type_keys(tab, "o\\")
  tab.click("24 weeks")
  tab.click("Pattern")
  tab.click("Spelled out")
  tab.reload()
  expect tab.value("Name of the hat") == "Ahoy" and drawn_round(tab, 6) == "p[o\\kkkk]p"
  tab.click("Pattern")
  expect pattern_lines(tab)[2]
    == "Round 6: purl 1, [yarn over, slip slip knit, knit 4] 9 times, purl 1."
}

// A browser that's killed loses its latest writes to `:local`, and gets back those to `:unsent`.
// test/crash.py kills a real one.
test "work is saved in `:unsent`, and opens from there whatever `:local` has" {
  tab = open_tab("/")
  tab.click(cell(6, 1))
  type_keys(tab, "p")
  on_disk = tab.stored(:local, "hats")
  type_keys(tab, "tt")
  tab.store(:local, "hats", on_disk, is_heard: false)
  tab.reload()
  expect drawn_round(tab, 6) == "[pttkkkkk]"
  expect saved_text(tab).contains("[pttkkkkk]")
}

test "work goes on while the storage is full, and is saved once there's room" {
  tab = open_tab("/")
  tab.click(cell(6, 1))
  type_keys(tab, "p")
  tab.set_storage_full(true)
  type_keys(tab, "tt")
  expect tab.is_visible("Your changes couldn't be saved on this device.")
  tab.set_storage_full(false)
  type_keys(tab, "c")
  tab.reload()
  expect drawn_round(tab, 6) == "[pttckkkk]"
}

test "saved text that can't be read doesn't stop the page" {
  tab = open_tab("/")
  tab.store(:local, "hats", `{"projects":[],"next_id":1,"last_opened":0}`)
  tab.reload()
  expect tab.value("Name of the hat") == "Little Hearts"
}

test "the page says so when it shows the examples in place of hats that it can't read" {
  tab = open_tab("/")
  enter(tab, "Name of the hat", "Mine")
  expect not tab.has_text(css("body"), "couldn't be read")

  // A later release might add a yarn.
  tab.store(:unsent, "hats", saved_text(tab).replace("leaf", "teal"))
  tab.reload()
  expect tab.has_text(css("body"), "couldn't be read")
}

test "hats that can't be read can be downloaded, however the page comes on them" {
  set_time_limit(2m)
  good = json.encode(Shelf.with_examples())
  var browsers = 0
  for text in [good[..good.size / 2], good.replace("leaf", "teal"), good.replace("[/]", "[?]")] {
    for area in [TabStorageArea.local, :unsent] {
      // Following a link saves at once. With no address, the page is open when the text arrives.
      for address in ["/?again", "/?again#{link.fragment_for(examples.blank())}", ""] {
        browsers += 1
        tab = open_tab("/", browser: "browser{browsers}")
        tab.store(area, "hats", text, is_heard: address.is_empty())
        if not address.is_empty() { tab.visit(address) }
        tab.click("24 weeks")
        tab.click("Download them")
        expect tab.downloads().map(file => file.text()) == [text]
      }
    }
  }
}
