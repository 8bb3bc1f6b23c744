// Hats and places that earlier releases saved. A link from the first is in link.tests.
import json
import test_tabs { TabStorageArea, css, open_blank_tab, open_tab }
import ./design { Design }
import ./examples
import ./helpers {
  drawn_round, hearts_named, knit_in, link_to, places, show_several, tally, ticked, type_in_round,
  warns_of_changed_rounds,
}
import ./shelf { Shelf }

with test_tabs

test "hats that an earlier release saved are all brought along, and its copy is left alone" {
  var shelf = Shelf.with_examples()
  shelf.last_opened = shelf.add(Design { ..examples.blank(), name: "Mine" })
  tab = open_blank_tab()
  tab.store(:local, "hats", json.encode(shelf))
  tab.visit("/")
  tab.click("purl")
  expect tab.stored(:local, "hats") == json.encode(shelf)
  tab.store(:local, "hats", none)
  tab.reload()
  expect tab.value("Name of the hat") == "Mine" and drawn_round(tab, 5) == "[pkkkkkkk]"
  tab.click("My hats")
  expect tab.count(css(".gallery li")) == 5
}

test "hats from an earlier release have every size ticked" {
  saved = json.encode(Shelf.with_examples())
  earlier = saved.replace(`,"is_ticked":true`, "").replace(`,"coverage":"this_size"`, "")
  expect not earlier.contains("tick") and not earlier.contains("coverage")
  tab = open_tab("/")
  tab.store(:unsent, "hats", earlier.replace("Little Hearts", "Older"), is_heard: false)
  tab.reload()
  expect tab.value("Name of the hat") == "Older"
  expect ticked(show_several(tab)).size == 5 and tab.count(css(".unreadable")) == 0
}

test "a saved hat keeps its long names, and the link that it came by makes no second copy" {
  sent = hearts_named("a".repeat(100), "b".repeat(50))
  var shelf = Shelf.with_examples()
  _ = shelf.add(sent)
  tab = open_blank_tab()
  tab.store(:local, "hats", json.encode(shelf))
  tab.visit(link_to(sent))
  tab.click("Main color: Sky")
  tab.reload()
  expect tab.value("Name of the hat") == sent.name
  expect tab.texts(css("aside .sizes button")) == ["b".repeat(50)]
  tab.click("My hats")
  expect tab.count(css(".gallery li")) == 5
}

// A hat that's 9 rounds into the size Ann, whose counts Bo has too. The first release saved just
// this, and later ones added `size_id` to the place.
fn old_save(size_id: Str = "") -> Text {
  """
    \{"projects":[\{"id":7,"design":\{"name":"Old",
    "chart":\{"rounds":["[kpkpkpkpkpkp]","[kkkkkkkkkkkk]"],"body_start":1,"body_end":2},
    "gauge":\{"stitches":5.00,"rounds":7.00},"ease":10,"sizes":[
    \{"name":"Small","head":8.50,"height":3.50},\{"name":"Ann","head":10.00,"height":4.00},
    \{"name":"Bo","head":10.50,"height":4.00}],"main":"cream","contrast":"berry"},
    "size":1,"bookmarks":[\{"repeats":\{"around":4,"up":27},"rounds_done":9{size_id}}]}],
    "next_id":8,"last_opened":7,"style":"abbreviated"}
    """
}

test "a place that the first release saved is kept, and each size goes on from it by itself" {
  tab = open_tab("/")
  tab.store(:local, "hats", old_save())
  tab.reload()
  expect tab.value("Name of the hat") == "Old" and places(tab) == "0 9 9"
  tab.click("Sizes")
  tab.click("Add a size")
  knit_in(tab, "Ann", 1)
  tab.click("Bo")
  tab.click("Start over")
  tab.click("Yes, start over")
  expect places(tab) == "0 10 0 0"
}

test "a place that an earlier release saved matches the chart that it was saved with" {
  // The first release saved in `:local`, with no size's id.
  for (area, size_id) in [(TabStorageArea.local, ""), (:unsent, `,"size_id":1`)] {
    tab = open_tab("/", browser: area.name)
    tab.store(area, "hats", old_save(size_id: size_id))
    tab.reload()
    expect not warns_of_changed_rounds(tab) and tally(tab).starts_with("9 of 28 rounds")
    type_in_round(tab, 2, "p")
    tab.reload()
    expect warns_of_changed_rounds(tab) and tally(tab).starts_with("9 of 28 rounds")
    type_in_round(tab, 2, "k")
    expect not warns_of_changed_rounds(tab)
  }
}
