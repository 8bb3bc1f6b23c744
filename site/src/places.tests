// Each size keeps its own place in Knit along.
import test_tabs { BrowserTab, css, open_tab }
import ./chart { Chart }
import ./design { Design }
import ./examples
import ./helpers {
  cell, click_in_my_hats, enter, knit_in, open_chunky_hat, open_design, places, prompt_lines,
  rounds_done, tally,
}
import ./knitter
import ./sizing { Gauge, HeadSize }

with test_tabs

test "each size keeps its own place, through a reload" {
  tab = open_tab("/")
  knit_in(tab, "24 weeks", 12)
  tab.click("Full term")
  expect tally(tab) == "0 of 63 rounds done, in size Full term"
  tab.click("24 weeks")
  tab.reload()
  tab.click("Knit along")
  expect tally(tab) == "12 of 39 rounds done, in size 24 weeks"
  expect tab.attribute(css("progress"), "max") == "39"
  expect prompt_lines(tab)[..2] == ["Round 7 Body, time 2 of 4", "[k3, k1 CC, k4] 8 times"]
  tab.click("Start over")
  tab.click("Yes, start over")
  expect tally(tab) == "0 of 39 rounds done, in size 24 weeks"
}

test "two sizes with the same counts keep their own places" {
  tab = open_chunky_hat()
  knit_in(tab, "28 weeks", 2)
  expect tally(tab) == "2 of 25 rounds done, in size 28 weeks"
  expect tab.texts(css(".figures dd"))[1] == "4 repeats"
  tab.click("32 weeks")
  expect tally(tab) == "0 of 25 rounds done, in size 32 weeks"
  expect tab.texts(css(".figures dd"))[1] == "4 repeats"
  knit_in(tab, "32 weeks", 5)
  tab.reload()
  expect places(tab) == "0 2 5 0 0"
  tab.click("32 weeks")
  tab.click("Start over")
  tab.click("Yes, start over")
  expect places(tab) == "0 2 0 0 0"
}

test "a no to starting over keeps the place, and Undo never takes back a round" {
  tab = open_tab("/")
  knit_in(tab, "24 weeks", 2)
  tab.click("Start over")
  tab.click("Cancel")
  tab.click("Main color: Sky")
  tab.click("Round done")
  tab.click("Undo")
  expect places(tab) == "3 0 0 0 0"
}

test "a place stays with its size when that's renamed, or removed and brought back" {
  tab = open_chunky_hat()
  knit_in(tab, "28 weeks", 2)
  knit_in(tab, "32 weeks", 5)
  tab.click("Sizes")
  enter(tab, "Name of size 3", "Twin")
  tab.click("Remove 28 weeks")
  knit_in(tab, "Twin", 1)
  expect places(tab) == "0 6 0 0"
  tab.click("Undo")
  expect places(tab) == "0 2 6 0 0"
  tab.click("Redo")
  expect places(tab) == "0 6 0 0"
}

test "a place goes with its size when the sizes are sorted, and when that's undone" {
  set_time_limit(2m)
  tab = open_chunky_hat()
  knit_in(tab, "28 weeks", 2)
  knit_in(tab, "32 weeks", 5)

  // The copy has the counts of both, and is just like the size that it lands beside.
  tab.click("Sizes")
  tab.click("Add a size")
  enter(tab, "Name of size 6", "32 weeks")
  tab.click(css("aside .sizes button:nth-child(6)"))
  tab.click("Sort smallest first")
  tab.click("Knit along")
  tab.click("Round done")
  expect places(tab) == "0 2 5 1 0 0"
  tab.click("Undo")
  expect places(tab) == "0 2 5 0 0 1"
  tab.click("Redo")
  tab.reload()
  expect places(tab) == "0 2 5 1 0 0"
}

test "an added size starts at its cast-on, even if it's just like another" {
  tab = open_chunky_hat()
  knit_in(tab, "Full term", 1)
  tab.click("Sizes")
  tab.click("Add a size")
  knit_in(tab, "New size", 3)
  tab.click("Sizes")
  tab.click("Add a size")
  expect places(tab) == "0 0 0 0 1 3 0"
  tab.click("Undo")
  tab.click("Undo")
  tab.click("Sizes")
  tab.click("Add a size")
  expect places(tab) == "0 0 0 0 1 0"
}

test "a copy of a hat starts at its cast-on in every size, and the first keeps its place" {
  tab = open_tab("/")
  knit_in(tab, "24 weeks", 3)
  click_in_my_hats(tab, "Copy Little Hearts")
  tab.click("Knit along")
  expect tab.value("Name of the hat") == "Little Hearts copy"
  expect tally(tab) == "0 of 51 rounds done, in size 32 weeks"
  tab.click("24 weeks")
  expect tally(tab) == "0 of 39 rounds done, in size 24 weeks"
  click_in_my_hats(tab, "Open Little Hearts")
  expect tally(tab) == "3 of 39 rounds done, in size 24 weeks"
}

test "a hat that's made shorter than the knitter's place is finished" {
  tab = open_design(Design { name: "Band", chart: Chart.of(brim: "[kp] [kp] [kp]") })
  knit_in(tab, "32 weeks", 3)
  tab.click("Chart")
  tab.click("Remove this round")
  tab.click("Knit along")
  expect tally(tab) == "2 of 2 rounds done, in size 32 weeks"
  tab.click("Back")
  expect prompt_lines(tab)[0] == "Round 2 Brim"
}

test "a size that's given other counts starts afresh, until it gets the old ones back" {
  tab = open_tab("/")
  knit_in(tab, "24 weeks", 3)
  tab.click("Sizes")
  enter(tab, "Stitches per inch", "9")
  expect places(tab) == "0 0 0 0 0"
  tab.click("Undo")
  expect places(tab) == "3 0 0 0 0"
}

test "a new height starts a size afresh, and the old height brings its place back" {
  tab = open_tab("/")
  knit_in(tab, "32 weeks", 8)
  tab.click("Sizes")
  enter(tab, "Height for 32 weeks", "5")
  tab.click("Knit along")
  expect tally(tab) == "0 of 57 rounds done, in size 32 weeks"
  expect tab.texts(css(".earlier"))[0]
    .starts_with("You had done 8 rounds of this size, with 10 repeats and the body worked 6 times.")

  tab.click("Sizes")
  enter(tab, "Height for 32 weeks", "4.5")
  tab.click("Knit along")
  expect tally(tab) == "8 of 51 rounds done, in size 32 weeks"
  expect prompt_lines(tab)[1] == "[k1, k5 CC, k2] 10 times" and tab.count(css(".warning")) == 0
}

test "a knitter who shapes the crown partway through is told how far she had got" {
  tab = open_design(examples.blank())
  knit_in(tab, "32 weeks", 20)
  expect not tab.has_text(css(".guide"), "You had done")
  tab.click("Chart")
  tab.click("Shape a crown")
  tab.click("Knit along")
  expect tab.has_text(css(".guide"), "You had done 20 rounds of this size")
  expect tab.has_text(css(".earlier"), "with 10 repeats and the body worked 46 times.")
  tab.click("24 weeks")
  expect tab.count(css(".earlier")) == 0
}

// The count of rounds that the page gives as her latest in this size.
fn latest_count(tab: BrowserTab) -> Int {
  tab.click("Knit along")
  if tab.texts(css(".earlier")).first() is some(note) {
    knitter.count_in(note, "You had done ")
  } else {
    rounds_done(tab)
  }
}

type Edit = gauge | height | add_round | remove_round | undo | knit

test "no edit hides how many rounds a knitter last marked" (edits: List<Edit>) {
  set_time_limit(10m)
  tab = open_design(Design {
    name: "Small",
    chart: Chart.of(brim: "[k] ".repeat(6), body: "[k]"),
    gauge: Gauge { stitches: 2, rounds: 8 },
    sizes: [HeadSize { name: "Doll", head: 2, height: 2 }],
  })

  tab.click(cell(6, 1))
  knit_in(tab, "Doll", 2)
  var marked = 2
  for number, step in edits.first_items(4) {
    tab.click(match step {
      :gauge | :height => "Sizes"
      :add_round | :remove_round | :undo => "Chart"
      :knit => "Knit along"
    })

    match step {
      :gauge => enter(tab, "Stitches per inch", "{number + 3}")
      :height => enter(tab, "Height for Doll", "{number + 3}")
      :add_round => tab.click("Copy this round")
      :remove_round => tab.click("Remove this round")
      :undo => tab.press("ctrl+z")
      :knit => {
        tab.click("Round done")
        marked = rounds_done(tab)
      }
    }

    expect latest_count(tab) == marked
  }
}
