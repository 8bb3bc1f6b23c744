import json
import test_tabs { BrowserTab, css, open_blank_tab, open_tab }
import ./chart { Chart }
import ./design { Design }
import ./examples
import ./helpers { cell, click_in_my_hats, drawn_round, open_design, saved_text, tally, type_keys }
import ./shelf { Shelf }
import ./sizing { Gauge, HeadSize }

with test_tabs

test "looking at a size in another tab doesn't change the one that's being knitted" {
  (knitting, looking) = (open_tab("/"), open_tab("/"))
  knitting.click("Knit along")
  knitting.click("Round done")
  looking.click("Full term")
  expect tally(knitting) == "1 of 51 rounds done, in size 32 weeks"
  knitting.click("Round done")
  expect tally(knitting) == "2 of 51 rounds done, in size 32 weeks"
  expect looking.attribute("Full term", "aria-pressed") == "true"
}

test "a tab that's being knitted in keeps its hat and size, whatever another opens" {
  knitting = open_tab("/")
  for label in ["Knit along", "Round done", "Round done", "Round done"] { knitting.click(label) }
  other = open_tab("/")
  for label in ["24 weeks", "Knit along", "Round done", "My hats", "Open Pumpkin Seed"] {
    other.click(label)
  }

  expect knitting.value("Name of the hat") == "Little Hearts"
  expect tally(knitting) == "3 of 51 rounds done, in size 32 weeks"
}

// Its three sizes are alike but for their names, and it's quick to draw.
fn open_small_hat() -> BrowserTab {
  open_design(Design {
    name: "Small",
    chart: Chart.of(body: "[k]"),
    gauge: Gauge { stitches: 2, rounds: 8 },
    sizes: ["A", "B", "C"].map(name => HeadSize { name, head: 2, height: 1 }),
  })
}

type Turn = choose(u8) | knit | reword

test "each tab stays in the size that was chosen in it" (turns: List<(Bool, Turn)>) {
  set_time_limit(5m)
  tabs = [open_small_hat(), open_tab("/")]
  for tab in tabs { tab.click("Knit along") }

  names = ["A", "B", "C"]
  var chosen = [2, 2], done = [0, 0, 0]
  for (is_first, turn) in turns.first_items(6) {
    at = if is_first { 0 } else { 1 }
    match turn {
      :choose(index) => {
        chosen[at] = index % 3
        tabs[at].click(names[chosen[at]])
      }
      :knit => {
        done[chosen[at]] += 1
        tabs[at].click("Round done")
      }
      :reword => tabs[at].click("Spelled out")
    }

    for number, tab in tabs {
      index = chosen[number]
      expect tally(tab) == "{done[index]} of 8 rounds done, in size {names[index]}"
    }
  }
}

test "a round that's removed by mistake can be undone after a look at another hat in another tab" {
  (editing, looking) = (open_tab("/"), open_tab("/"))
  editing.click("Remove this round")
  click_in_my_hats(looking, "Open Snowdrop Lace")
  expect editing.is_enabled("Undo")
  editing.click("Undo")
  expect editing.count(css(".round-number")) == 21
}

// The clicks that another tab makes, and whether they change the design of Little Hearts.
const errands: List<(List<Text>, Bool)> = [
  (["24 weeks"], false),
  (["Pattern", "Spelled out"], false),
  (["Knit along", "Round done"], false),
  (["My hats", "New hat", "purl"], false),
  (["My hats", "Copy Little Hearts", "Main color: Sky"], false),
  (["My hats", "Delete Pumpkin Seed", "Delete"], false),
  (["purl"], true),
  (["Main color: Sky"], true),
  (["Sizes", "Add a size"], true),
  (["Sizes", "Remove 24 weeks"], true),
  (["My hats", "Delete Little Hearts", "Delete"], true),
]

test "another tab ends Undo just when it changes this hat's design" {
  set_time_limit(2m)
  for number, (clicks, changes_design) in errands {
    browser = "browser{number}"
    (editing, other) = (open_tab("/", browser: browser), open_tab("/", browser: browser))
    editing.click("Contrast color: Leaf")
    for label in clicks { other.click(label) }
    expect editing.is_disabled("Undo") == changes_design
    if changes_design { continue }

    // Undo takes back this tab's step, and nothing that the other has done.
    shown = copy other.texts(css(".tally"))
    editing.click("Undo")
    expect editing.attribute("Contrast color: Berry", "aria-pressed") == "true"
    expect other.texts(css(".tally")) == shown
  }
}

// A browser that's killed loses its latest writes to `:local`, and gets back those to `:unsent`.
test "the latest work outlasts a browser that's killed" {
  tab = open_tab("/")
  tab.click(cell(6, 1))
  type_keys(tab, "p")
  on_disk = tab.stored(:local, "hats")
  type_keys(tab, "tt")
  tab.store(:local, "hats", on_disk, is_heard: false)
  tab.reload()
  expect drawn_round(tab, 6) == "[pttkkkkk]"
  expect saved_text(tab).contains("[pttkkkkk]")
}

test "hats that an earlier release saved are all brought along, and its copy is left alone" {
  var shelf = Shelf.with_examples()
  shelf.last_opened = shelf.add(Design { ..examples.blank(), name: "Mine" })
  tab = open_blank_tab()
  tab.store(:local, "hats", json.encode(shelf))
  tab.visit("/")
  tab.click("purl")
  expect tab.stored(:local, "hats") == json.encode(shelf)
  tab.store(:local, "hats", none)
  tab.reload()
  expect tab.value("Name of the hat") == "Mine" and drawn_round(tab, 5) == "[pkkkkkkk]"
  tab.click("My hats")
  expect tab.count(css(".gallery li")) == 5
}

// Another tab saves a change to the text, and this one doesn't hear of it.
fn save_unheard(tab: BrowserTab, old_text: Str, new_text: Str) {
  saved = saved_text(tab)
  expect saved.contains(old_text)
  tab.store(:unsent, "hats", saved.replace(old_text, new_text), is_heard: false)
}

test "a tab that missed another's save doesn't erase it" {
  tab = open_tab("/")
  tab.click("Knit along")
  tab.click("Round done")
  save_unheard(tab, `"rounds_done":1`, `"rounds_done":20`)
  tab.click("Main color: Sky")
  expect tab.has_text(css(".toasts"), "please try that again")
  tab.click("Main color: Sky")
  tab.reload()
  tab.click("Knit along")
  expect tally(tab) == "20 of 51 rounds done, in size 32 weeks"
  expect tab.attribute("Main color: Sky", "aria-pressed") == "true"
}

test "work goes on while the storage is full, and is saved once there's room" {
  tab = open_tab("/")
  tab.click(cell(6, 1))
  type_keys(tab, "p")
  tab.set_storage_full(true)
  type_keys(tab, "tt")
  expect tab.is_visible("Your changes couldn't be saved on this device.")
  tab.set_storage_full(false)
  type_keys(tab, "c")
  tab.reload()
  expect drawn_round(tab, 6) == "[pttckkkk]"
}
