// Two tabs of one browser, which share their saved hats. What another tab does to a field that's
// being typed in is tested with the rest of that rule, in typing.tests.
import json
import test_tabs { BrowserTab, css, open_tab }
import ./chart { Chart }
import ./design { Design }
import ./examples
import ./helpers {
  cell, click_in_my_hats, drawn_round, enter, hearts_named, knit_in, link_to, open_chunky_hat,
  open_design, places, saved_shelf, saved_text, show_several, tally, ticked, type_in_round,
  type_keys, warns_of_changed_rounds,
}
import ./shelf { Shelf }
import ./sizing { Gauge, HeadSize }

with test_tabs

// Each tab stays in its own hat and size.

test "looking at a size in another tab doesn't change the one that's being knitted" {
  (knitting, looking) = (open_tab("/"), open_tab("/"))
  knitting.click("Knit along")
  knitting.click("Round done")
  looking.click("Full term")
  expect tally(knitting) == "1 of 51 rounds done, in size 32 weeks"
  knitting.click("Round done")
  expect tally(knitting) == "2 of 51 rounds done, in size 32 weeks"
  expect looking.attribute("Full term", "aria-pressed") == "true"
}

test "a tab that's being knitted in keeps its hat and size, whatever another opens" {
  knitting = open_tab("/")
  for label in ["Knit along", "Round done", "Round done", "Round done"] { knitting.click(label) }
  other = open_tab("/")
  for label in ["24 weeks", "Knit along", "Round done", "My hats", "Open Pumpkin Seed"] {
    other.click(label)
  }

  expect knitting.value("Name of the hat") == "Little Hearts"
  expect tally(knitting) == "3 of 51 rounds done, in size 32 weeks"
}

// Its three sizes are alike but for their names, and it's quick to draw.
fn open_small_hat() -> BrowserTab {
  open_design(Design {
    name: "Small",
    chart: Chart.of(body: "[k]"),
    gauge: Gauge { stitches: 2, rounds: 8 },
    sizes: ["A", "B", "C"].map(name => HeadSize { name, head: 2, height: 1 }),
  })
}

type Turn = choose(u8) | knit | reword

test "each tab stays in the size that was chosen in it" (turns: List<(Bool, Turn)>) {
  set_time_limit(5m)
  tabs = [open_small_hat(), open_tab("/")]
  for tab in tabs { tab.click("Knit along") }

  names = ["A", "B", "C"]
  var chosen = [2, 2], done = [0, 0, 0]
  for (is_first, turn) in turns.first_items(6) {
    at = if is_first { 0 } else { 1 }
    match turn {
      :choose(index) => {
        chosen[at] = index % 3
        tabs[at].click(names[chosen[at]])
      }
      :knit => {
        done[chosen[at]] += 1
        tabs[at].click("Round done")
      }
      :reword => tabs[at].click("Spelled out")
    }

    for number, tab in tabs {
      index = chosen[number]
      expect tally(tab) == "{done[index]} of 8 rounds done, in size {names[index]}"
    }
  }
}

test "two tabs knit their own hats at the same time" {
  first = open_tab("/")
  knit_in(first, "24 weeks", 0)
  second = open_tab("/")
  click_in_my_hats(second, "Copy Little Hearts")
  knit_in(second, "24 weeks", 1)
  for _ in 0..3 {
    first.click("Round done")
    second.click("Round done")
  }

  expect places(first) == "3 0 0 0 0" and places(second) == "4 0 0 0 0"
}

test "a knitter stays in her size when another tab sorts them, even while she's starting over" {
  set_time_limit(2m)
  first = open_chunky_hat()
  knit_in(first, "36 weeks", 1)
  knit_in(first, "32 weeks", 3)
  second = open_tab("/")
  second.click("Sizes")
  enter(second, "Head for 24 weeks", "15")
  first.click("Start over")
  second.click("Sort smallest first")
  expect tally(first) == "3 of 25 rounds done, in size 32 weeks"
  first.click("Yes, start over")
  expect places(first) == "0 0 1 0 0"
}

test "a hat that another tab deletes gives way to one that's left" {
  (first, second) = (open_tab("/"), open_tab("/"))
  first.click(cell(21, 1))
  click_in_my_hats(second, "Delete Little Hearts")
  second.click("Delete")
  expect first.value("Name of the hat") == "Snowdrop Lace"
}

// Starting over only loses the place that was asked about.

test "starting over never loses the place in a size that another tab has switched to" {
  first = open_chunky_hat()
  knit_in(first, "24 weeks", 1)
  knit_in(first, "28 weeks", 2)
  knit_in(first, "32 weeks", 3)
  second = open_tab("/")

  // The first of these has other counts than 32 weeks, and the second has the same.
  for other in ["24 weeks", "28 weeks"] {
    first.click("32 weeks")
    first.click("Start over")
    second.click(other)
    first.click("Yes, start over")
    expect places(first) == "1 2 0 0 0"
    knit_in(first, "32 weeks", 3)
  }
}

test "nothing is started over if another tab removes the size that was asked about" {
  first = open_chunky_hat()
  knit_in(first, "36 weeks", 1)
  knit_in(first, "32 weeks", 3)
  second = open_tab("/")
  first.click("Start over")
  second.click("Sizes")
  second.click("Remove 32 weeks")
  first.click("Yes, start over")
  expect first.has_text(css(".toasts"), "nothing was started over")
  second.click("Undo")
  expect places(first) == "0 0 3 1 0"
}

// Undo never erases another tab's work.

test "two tabs work on their own hats, and Undo never erases the other's work" {
  (first, second) = (open_tab("/"), open_tab("/"))
  click_in_my_hats(second, "Open Snowdrop Lace")
  first.click(cell(6, 1))
  type_keys(first, "p")
  second.click(cell(6, 1))
  type_keys(second, "t")
  expect drawn_round(first, 6) == "[pkkkkkkk]" and drawn_round(second, 6) == "[tkkkkk]"

  type_keys(first, "p")
  click_in_my_hats(second, "Open Little Hearts")
  second.click(cell(6, 8))
  type_keys(second, "c")
  expect drawn_round(first, 6) == "[ppkkkkkc]" and first.is_disabled("Undo")
}

test "a round that's removed by mistake can be undone after a look at another hat in another tab" {
  (editing, looking) = (open_tab("/"), open_tab("/"))
  editing.click("Remove this round")
  click_in_my_hats(looking, "Open Snowdrop Lace")
  expect editing.is_enabled("Undo")
  editing.click("Undo")
  expect editing.count(css(".round-number")) == 21
}

// The clicks that another tab makes, and whether they change the design of Little Hearts.
const errands: List<(List<Text>, Bool)> = [
  (["24 weeks"], false),
  (["Pattern", "Spelled out"], false),
  (["Knit along", "Round done"], false),
  (["My hats", "New hat", "purl"], false),
  (["My hats", "Copy Little Hearts", "Main color: Sky"], false),
  (["My hats", "Delete Pumpkin Seed", "Delete"], false),
  (["purl"], true),
  (["Main color: Sky"], true),
  (["Sizes", "Add a size"], true),
  (["Sizes", "Remove 24 weeks"], true),
  (["My hats", "Delete Little Hearts", "Delete"], true),
]

test "another tab ends Undo just when it changes this hat's design" {
  set_time_limit(2m)
  for number, (clicks, changes_design) in errands {
    browser = "browser{number}"
    (editing, other) = (open_tab("/", browser: browser), open_tab("/", browser: browser))
    editing.click("Contrast color: Leaf")
    for label in clicks { other.click(label) }
    expect editing.is_disabled("Undo") == changes_design
    if changes_design { continue }

    // Undo takes back this tab's step, and nothing that the other has done.
    shown = copy other.texts(css(".tally"))
    editing.click("Undo")
    expect editing.attribute("Contrast color: Berry", "aria-pressed") == "true"
    expect other.texts(css(".tally")) == shown
  }
}

test "undoing an edit that she has knitted since is warned of, in another tab too" {
  (tab, other) = (open_tab("/"), open_tab("/"))
  type_in_round(tab, 1, "p")
  knit_in(other, "32 weeks", 1)
  expect not warns_of_changed_rounds(other)
  tab.click("Undo")
  expect warns_of_changed_rounds(tab) and warns_of_changed_rounds(other)
}

// Nor does a save, even in a tab that hasn't heard of that work.

// Another tab saves a change to the text, and this one doesn't hear of it.
fn save_unheard(tab: BrowserTab, old_text: Str, new_text: Str) {
  saved = saved_text(tab)
  expect saved.contains(old_text)
  tab.store(:unsent, "hats", saved.replace(old_text, new_text), is_heard: false)
}

test "a tab that missed another's save doesn't erase it" {
  tab = open_tab("/")
  tab.click("Knit along")
  tab.click("Round done")
  save_unheard(tab, `"rounds_done":1`, `"rounds_done":20`)
  tab.click("Main color: Sky")
  expect tab.has_text(css(".toasts"), "please try that again")
  tab.click("Main color: Sky")
  tab.reload()
  tab.click("Knit along")
  expect tally(tab) == "20 of 51 rounds done, in size 32 weeks"
  expect tab.attribute("Main color: Sky", "aria-pressed") == "true"
}

test "two tabs can't clear the last two ticks between them" {
  tab = show_several(open_design(Design {
    ..examples.blank(),
    sizes: [HeadSize { name: "A", head: 1, height: 1 }, HeadSize { name: "B", head: 2, height: 1 }],
  }))

  var shelf = saved_shelf(tab)
  shelf.projects[4] = shelf.projects[4].with_design(shelf.projects[4].design.with_tick(0, false))
  tab.store(:unsent, "hats", json.encode(shelf), is_heard: false)
  tab.click("Include B")
  expect tab.has_text(css(".toasts"), "please try that again") and ticked(tab) == ["B"]
}

test "a link brings back a hat that another tab has deleted, even if this one didn't hear of that" {
  sent = hearts_named("Sent", "Doll")
  tab = open_design(sent)
  tab.store(:unsent, "hats", json.encode(Shelf.with_examples()), is_heard: false)
  tab.visit(link_to(sent))
  expect saved_text(tab).contains("Sent")
}
