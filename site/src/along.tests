import test_tabs { BrowserTab, TabStorageArea, css, open_tab }
import ./chart { Chart, Repeats }
import ./design { Design }
import ./examples
import ./helpers {
  cell, click_in_my_hats, drawn_round, enter, knit_in, open_design, rounds_done, saved_shelf, tally,
  type_keys,
}
import ./knitter
import ./samples { Few, Idea }
import ./sizing { Gauge, HeadSize }
import ./stitch { Stitch }
import ./writing { Style }

with test_tabs

fn showing(tab: BrowserTab) -> List<Text> { tab.texts(css(".now > *")) }

test "a hat is knitted from its cast-on, around the body, to its last round" {
  tab = open_tab("/")
  knit_in(tab, "24 weeks", 0)
  expect showing(tab)[0].starts_with("Cast on 64 stitches") and tab.is_disabled("Back")

  var rounds = List<Text>()
  while not tab.is_disabled("Round done") {
    rounds.append(tab.texts(css(".marked .round-number")))
    tab.click("Round done")
  }

  body = "6 7 8 9 10 11 "
  expect rounds.join(" ") == "1 2 3 4 5 {body.repeat(4)}12 13 14 15 16 17 18 19 20 21"
  expect showing(tab)[1].contains("the remaining 8 stitches")
  tab.click("Back")
  expect showing(tab) == ["Round 21 Crown", "k2tog 8 times", "You'll end with 8 stitches."]
}

test "the counts take in the stitches outside the repeat, and an increase in the first round" {
  tab = open_design(Design {
    name: "Edges",
    chart: Chart.of(brim: "v[kvkp]p", body: "kk[kkkkk]p kk[o/kkk]p", crown: "/[a/]k"),
    gauge: Gauge { stitches: 4, rounds: 6 },
    sizes: [HeadSize { name: "Doll", head: 6, height: 1 }],
  })

  // The aim is 21.6 stitches, so there are five repeats of four, and two at the edges.
  tab.click("Knit along")
  expect showing(tab) == [
    "Cast on 22 stitches loosely. Join in the round without twisting, and place a marker.",
    "Round 1 Brim",
    "kfb, [k1, kfb, k1, p1] 5 times, p1",
    "You'll end with 28 stitches.",
  ]

  tab.click("Round done")
  expect showing(tab) == ["Round 2 Body, time 1 of 2", "k27, p1", "You'll end with 28 stitches."]
  for _ in 0..4 { tab.click("Round done") }
  tab.click("Spelled out")
  expect showing(tab) == [
    "Round 4 Crown",
    "knit two together, [center double decrease, knit two together] 5 times, knit 1",
    "You'll end with 12 stitches.",
  ]

  tab.click("Round done")
  expect showing(tab)[1].contains("the remaining 12 stitches,")
  expect tally(tab) == "6 of 6 rounds done, in size Doll" and tab.count(css(".marked")) == 0
}

test "a knitter who is only shown a round at a time knits exactly the chart" (
  idea: Idea,
  style: Style,
) {
  set_time_limit(10m)
  size = HeadSize { name: "Doll", head: 5, height: 1.5 }
  gauge = Gauge { stitches: 4, rounds: 6 }
  design = Design { name: "Sample", chart: idea.chart(max_kinds: 2), gauge, sizes: [size] }
  tab = open_design(design)
  tab.click("Knit along")
  tab.click(style.label)

  var hat = List<List<Stitch>>(), on_needles = knitter.count_in(showing(tab)[0], "Cast on ")
  while not tab.is_disabled("Round done") {
    [.., words, ending] = showing(tab) else panic("no round is shown")
    knitter.knit(edit hat, edit on_needles, knitter.follow_round(words))
    expect knitter.count_in(ending, "You'll end with ") == on_needles
    tab.click("Round done")
  }

  expect knitter.count_in(showing(tab)[1], "the remaining ") == on_needles
  fit = design.fit(size) else panic("nothing to cast on")
  expect hat == samples.knitted(design.chart, fit.repeats.around, fit.repeats.up)
}

test "each size keeps its own place, through a reload" {
  tab = open_tab("/")
  knit_in(tab, "24 weeks", 12)
  tab.click("Full term")
  expect tally(tab) == "0 of 63 rounds done, in size Full term"
  tab.click("24 weeks")
  tab.reload()
  tab.click("Knit along")
  expect tally(tab) == "12 of 39 rounds done, in size 24 weeks"
  expect tab.attribute(css("progress"), "max") == "39"
  expect showing(tab)[..2] == ["Round 7 Body, time 2 of 4", "[k3, k1 CC, k4] 8 times"]
  tab.click("Start over")
  tab.click("Yes, start over")
  expect tally(tab) == "0 of 39 rounds done, in size 24 weeks"
}

// At this gauge, 28 weeks and 32 weeks both get four repeats, and work the body once.
fn open_chunky_hat() -> BrowserTab {
  open_design(Design {
    name: "Chunky",
    chart: Chart.of(
      brim: "[kpkpkpkpkpkp] ".repeat(4),
      body: "[kkkkkkkkkkkk] ".repeat(16),
      crown: "[kk/kk/kk/] [k/k/k/] [///] [kkk] [a]",
    ),
    gauge: Gauge { stitches: 5, rounds: 7 },
  })
}

// How many rounds are done in each size, from the first to the last.
fn places(tab: BrowserTab) -> Text {
  tab.click("Knit along")
  var done = List<Text>()
  for number in 1..=tab.count(css("aside .sizes button")) {
    tab.click(css("aside .sizes button:nth-child({number})"))
    done.push("{rounds_done(tab)}")
  }

  done.join(" ")
}

test "two sizes with the same counts keep their own places" {
  tab = open_chunky_hat()
  knit_in(tab, "28 weeks", 2)
  expect tally(tab) == "2 of 25 rounds done, in size 28 weeks"
  expect tab.texts(css(".figures dd"))[1] == "4 repeats"
  tab.click("32 weeks")
  expect tally(tab) == "0 of 25 rounds done, in size 32 weeks"
  expect tab.texts(css(".figures dd"))[1] == "4 repeats"
  knit_in(tab, "32 weeks", 5)
  tab.reload()
  expect places(tab) == "0 2 5 0 0"
  tab.click("32 weeks")
  tab.click("Start over")
  tab.click("Yes, start over")
  expect places(tab) == "0 2 0 0 0"
}

test "a place stays with its size when that's renamed, or removed and brought back" {
  tab = open_chunky_hat()
  knit_in(tab, "28 weeks", 2)
  knit_in(tab, "32 weeks", 5)
  tab.click("Sizes")
  enter(tab, "Name of size 3", "Twin")
  tab.click("Remove 28 weeks")
  knit_in(tab, "Twin", 1)
  expect places(tab) == "0 6 0 0"
  tab.click("Undo")
  expect places(tab) == "0 2 6 0 0"
  tab.click("Redo")
  expect places(tab) == "0 6 0 0"
}

test "a place goes with its size when the sizes are sorted, and when that's undone" {
  set_time_limit(2m)
  tab = open_chunky_hat()
  knit_in(tab, "28 weeks", 2)
  knit_in(tab, "32 weeks", 5)

  // The copy has the counts of both, and is just like the size that it lands beside.
  tab.click("Sizes")
  tab.click("Add a size")
  enter(tab, "Name of size 6", "32 weeks")
  tab.click(css("aside .sizes button:nth-child(6)"))
  tab.click("Sort smallest first")
  tab.click("Knit along")
  tab.click("Round done")
  expect places(tab) == "0 2 5 1 0 0"
  tab.click("Undo")
  expect places(tab) == "0 2 5 0 0 1"
  tab.click("Redo")
  tab.reload()
  expect places(tab) == "0 2 5 1 0 0"
}

test "a knitter stays in her size when another tab sorts them, even while she's starting over" {
  set_time_limit(2m)
  first = open_chunky_hat()
  knit_in(first, "36 weeks", 1)
  knit_in(first, "32 weeks", 3)
  second = open_tab("/")
  second.click("Sizes")
  enter(second, "Head for 24 weeks", "15")
  first.click("Start over")
  second.click("Sort smallest first")
  expect tally(first) == "3 of 25 rounds done, in size 32 weeks"
  first.click("Yes, start over")
  expect places(first) == "0 0 1 0 0"
}

test "an added size starts at its cast-on, even if it's just like another" {
  tab = open_chunky_hat()
  knit_in(tab, "Full term", 1)
  tab.click("Sizes")
  tab.click("Add a size")
  knit_in(tab, "New size", 3)
  tab.click("Sizes")
  tab.click("Add a size")
  expect places(tab) == "0 0 0 0 1 3 0"
  tab.click("Undo")
  tab.click("Undo")
  tab.click("Sizes")
  tab.click("Add a size")
  expect places(tab) == "0 0 0 0 1 0"
}

test "a size that's given other counts starts afresh, until it gets the old ones back" {
  tab = open_tab("/")
  knit_in(tab, "24 weeks", 3)
  tab.click("Sizes")
  enter(tab, "Stitches per inch", "9")
  expect places(tab) == "0 0 0 0 0"
  tab.click("Undo")
  expect places(tab) == "3 0 0 0 0"
}

// A hat that's 9 rounds into the size Ann, whose counts Bo has too. The first release saved just
// this, and later ones added `size_id` to the place.
fn old_save(size_id: Str = "") -> Text {
  """
    \{"projects":[\{"id":7,"design":\{"name":"Old",
    "chart":\{"rounds":["[kpkpkpkpkpkp]","[kkkkkkkkkkkk]"],"body_start":1,"body_end":2},
    "gauge":\{"stitches":5.00,"rounds":7.00},"ease":10,"sizes":[
    \{"name":"Small","head":8.50,"height":3.50},\{"name":"Ann","head":10.00,"height":4.00},
    \{"name":"Bo","head":10.50,"height":4.00}],"main":"cream","contrast":"berry"},
    "size":1,"bookmarks":[\{"repeats":\{"around":4,"up":27},"rounds_done":9{size_id}}]}],
    "next_id":8,"last_opened":7,"style":"abbreviated"}
    """
}

test "a place that the first release saved is kept, and each size goes on from it by itself" {
  tab = open_tab("/")
  tab.store(:local, "hats", old_save())
  tab.reload()
  expect tab.value("Name of the hat") == "Old" and places(tab) == "0 9 9"
  tab.click("Sizes")
  tab.click("Add a size")
  knit_in(tab, "Ann", 1)
  tab.click("Bo")
  tab.click("Start over")
  tab.click("Yes, start over")
  expect places(tab) == "0 10 0 0"
}

test "starting over never loses the place in a size that another tab has switched to" {
  first = open_chunky_hat()
  knit_in(first, "24 weeks", 1)
  knit_in(first, "28 weeks", 2)
  knit_in(first, "32 weeks", 3)
  second = open_tab("/")

  // The first of these has other counts than 32 weeks, and the second has the same.
  for other in ["24 weeks", "28 weeks"] {
    first.click("32 weeks")
    first.click("Start over")
    second.click(other)
    first.click("Yes, start over")
    expect places(first) == "1 2 0 0 0"
    knit_in(first, "32 weeks", 3)
  }
}

test "nothing is started over if another tab removes the size that was asked about" {
  first = open_chunky_hat()
  knit_in(first, "36 weeks", 1)
  knit_in(first, "32 weeks", 3)
  second = open_tab("/")
  first.click("Start over")
  second.click("Sizes")
  second.click("Remove 32 weeks")
  first.click("Yes, start over")
  expect first.has_text(css(".toasts"), "nothing was started over")
  second.click("Undo")
  expect places(first) == "0 0 3 1 0"
}

test "a no to starting over keeps the place, and Undo never takes back a round" {
  tab = open_tab("/")
  knit_in(tab, "24 weeks", 2)
  tab.click("Start over")
  tab.click("Cancel")
  tab.click("Main color: Sky")
  tab.click("Round done")
  tab.click("Undo")
  expect places(tab) == "3 0 0 0 0"
}

test "two tabs knit their own hats at the same time" {
  first = open_tab("/")
  knit_in(first, "24 weeks", 0)
  second = open_tab("/")
  click_in_my_hats(second, "Copy Little Hearts")
  knit_in(second, "24 weeks", 1)
  for _ in 0..3 {
    first.click("Round done")
    second.click("Round done")
  }

  expect places(first) == "3 0 0 0 0" and places(second) == "4 0 0 0 0"
}

test "a hat that's made shorter than the knitter's place is finished" {
  tab = open_design(Design { name: "Band", chart: Chart.of(brim: "[kp] [kp] [kp]") })
  knit_in(tab, "32 weeks", 3)
  tab.click("Chart")
  tab.click("Remove this round")
  tab.click("Knit along")
  expect tally(tab) == "2 of 2 rounds done, in size 32 weeks"
  tab.click("Back")
  expect showing(tab)[0] == "Round 2 Brim"
}

test "the picture has only the rounds that are done" {
  tab = open_tab("/")
  knit_in(tab, "24 weeks", 6)
  expect tab.attribute(css("aside .contrast"), "d") == ""
  tab.click("Round done")
  expect tab.attribute(css("aside .contrast"), "d") != ""
  expect tab.count(css("aside .to-come")) == 1
  tab.click("Pattern")
  expect tab.count(css("aside .to-come")) == 0
}

test "a flagged chart can't be knitted along with" {
  tab = open_tab("/")
  tab.click(cell(3, 1))
  type_keys(tab, "o")
  tab.click("Knit along")
  expect tab.is_visible("This hat can't be knitted yet")
}

test "a knitter who shapes the crown partway through is told how far she had got" {
  tab = open_design(examples.blank())
  knit_in(tab, "32 weeks", 20)
  expect not tab.has_text(css(".guide"), "You had done")
  tab.click("Chart")
  tab.click("Shape a crown")
  tab.click("Knit along")
  expect tab.has_text(css(".guide"), "You had done 20 rounds of this size")
  expect tab.has_text(css(".earlier"), "with 10 repeats and the body worked 46 times.")
  tab.click("24 weeks")
  expect tab.count(css(".earlier")) == 0
}

// The count of rounds that the page gives as her latest in this size.
fn latest_count(tab: BrowserTab) -> Int {
  tab.click("Knit along")
  if tab.texts(css(".earlier")).first() is some(note) {
    knitter.count_in(note, "You had done ")
  } else {
    rounds_done(tab)
  }
}

type Edit = gauge | height | add_round | remove_round | undo | knit

test "no edit hides how many rounds a knitter last marked" (edits: List<Edit>) {
  set_time_limit(10m)
  tab = open_design(Design {
    name: "Small",
    chart: Chart.of(brim: "[k] ".repeat(6), body: "[k]"),
    gauge: Gauge { stitches: 2, rounds: 8 },
    sizes: [HeadSize { name: "Doll", head: 2, height: 2 }],
  })

  tab.click(cell(6, 1))
  knit_in(tab, "Doll", 2)
  var marked = 2
  for number, step in edits.first_items(4) {
    tab.click(match step {
      :gauge | :height => "Sizes"
      :add_round | :remove_round | :undo => "Chart"
      :knit => "Knit along"
    })

    match step {
      :gauge => enter(tab, "Stitches per inch", "{number + 3}")
      :height => enter(tab, "Height for Doll", "{number + 3}")
      :add_round => tab.click("Copy this round")
      :remove_round => tab.click("Remove this round")
      :undo => tab.press("ctrl+z")
      :knit => {
        tab.click("Round done")
        marked = rounds_done(tab)
      }
    }

    expect latest_count(tab) == marked
  }
}

fn is_warned(tab: BrowserTab) -> Bool {
  tab.click("Knit along")
  tab.is_visible(
    "Rounds that you've already knitted have changed, so check your work against the pattern before you go on."
  )
}

fn type_in_round(tab: BrowserTab, round: Int, keys: Str) {
  tab.click("Chart")
  tab.click(cell(round, 1))
  type_keys(tab, keys)
}

test "copying a round that's been knitted is warned of in that size, until she goes on" {
  tab = open_tab("/")
  knit_in(tab, "32 weeks", 8)
  type_in_round(tab, 2, "d")
  expect is_warned(tab) and tally(tab).starts_with("8 of 52 rounds")
  tab.reload()
  expect is_warned(tab)
  tab.click("24 weeks")
  expect not is_warned(tab)
  tab.click("32 weeks")
  expect is_warned(tab)
  tab.click("Round done")
  expect not is_warned(tab) and tally(tab).starts_with("9 of 52 rounds")
}

test "a changed stitch is warned of until it's put back, by Undo or by hand" {
  tab = open_tab("/")
  knit_in(tab, "32 weeks", 8)
  type_in_round(tab, 1, "p")
  expect is_warned(tab) and tally(tab).starts_with("8 of 51 rounds")
  tab.click("Undo")
  expect not is_warned(tab)
  tab.click("Redo")
  expect is_warned(tab)
  type_in_round(tab, 1, "k")
  expect not is_warned(tab) and tally(tab).starts_with("8 of 51 rounds")
}

test "a change to a round that's still to come isn't warned of" {
  tab = open_tab("/")
  knit_in(tab, "32 weeks", 8)
  for round in [13, 9] {
    type_in_round(tab, round, "p")
    expect not is_warned(tab) and tally(tab).starts_with("8 of 51 rounds")
  }

  type_in_round(tab, 8, "p")
  expect is_warned(tab)
}

test "Back and Start over each end the warning, in their own size alone" {
  tab = open_tab("/")
  knit_in(tab, "32 weeks", 8)
  knit_in(tab, "24 weeks", 3)
  type_in_round(tab, 1, "p")
  expect is_warned(tab)
  tab.click("Back")
  expect not is_warned(tab) and tally(tab).starts_with("2 of 39 rounds")
  tab.click("32 weeks")
  expect is_warned(tab)
  tab.click("Start over")
  tab.click("Yes, start over")
  expect not is_warned(tab) and tally(tab).starts_with("0 of 51 rounds")
}

test "undoing an edit that she has knitted since is warned of, in another tab too" {
  (tab, other) = (open_tab("/"), open_tab("/"))
  type_in_round(tab, 1, "p")
  knit_in(other, "32 weeks", 1)
  expect not is_warned(other)
  tab.click("Undo")
  expect is_warned(tab) and is_warned(other)
}

test "rounds that are charted differently but knitted alike aren't warned of" {
  tab = open_design(Design { name: "Band", chart: Chart.of(brim: "[kp]k [kp]k [kp]k") })
  knit_in(tab, "32 weeks", 2)
  type_in_round(tab, 1, "k[pk]")
  expect drawn_round(tab, 1) == "k[pk]"
    and not is_warned(tab)
    and tally(tab).starts_with("2 of 3 rounds")
  type_in_round(tab, 2, "d")
  expect not is_warned(tab) and tally(tab).starts_with("2 of 4 rounds")
}

test "taking away the last round that was knitted is warned of" {
  tab = open_design(Design { name: "Band", chart: Chart.of(brim: "[kp] [kp] [kp]") })
  knit_in(tab, "32 weeks", 3)
  tab.click("Chart")
  tab.click("Remove this round")
  expect is_warned(tab) and tally(tab).starts_with("2 of 2 rounds")
}

test "a place that an earlier release saved matches the chart that it was saved with" {
  // The first release saved in `:local`, with no size's id.
  for (area, size_id) in [(TabStorageArea.local, ""), (:unsent, `,"size_id":1`)] {
    tab = open_tab("/", browser: area.name)
    tab.store(area, "hats", old_save(size_id: size_id))
    tab.reload()
    expect not is_warned(tab) and tally(tab).starts_with("9 of 28 rounds")
    type_in_round(tab, 2, "p")
    tab.reload()
    expect is_warned(tab) and tally(tab).starts_with("9 of 28 rounds")
    type_in_round(tab, 2, "k")
    expect not is_warned(tab)
  }
}

type Act =
  | knit
  | back
  | other_size
  | retype(Bool)
  | copy_round
  | remove_round
  | to_brim
  | undo
  | reload

// Where a knitter last left a size, and the rounds that she had knitted by then.
data Needles { done: Size = 0, rounds: List<List<Stitch>> = [] }

test "whatever is done to a chart, she's warned just when it isn't what's on her needles" (
  acts: List<(Act, Few)>,
) {
  set_time_limit(10m)
  tab = open_design(Design {
    name: "Small",
    chart: Chart.of(brim: "[k] [p]", body: "[k] [p]", crown: "[k]"),
    gauge: Gauge { stitches: 2, rounds: 7 },
    sizes: ["A", "B"].map(name => HeadSize { name, head: 1, height: 1 }),
  })

  knit_in(tab, "A", 4)
  (start, first_hat) = hat_in_hand(tab)
  var left = Map<(Size, Repeats), Needles>()
  left[start] = Needles { done: 4, rounds: first_hat[..4] }
  for (act, number) in acts.first_items(5) {
    if act is :retype(_) | :copy_round | :remove_round | :to_brim {
      tab.click("Chart")
      tab.click(cell(min(number, tab.count(css(".round-number"))), 1))
    }

    button = if act == :knit { "Round done" } else { "Back" }
    is_moved = act is :knit | :back and tab.is_enabled(button)
    match act {
      :knit | :back => if is_moved { tab.click(button) }
      :other_size => tab.click(css("aside .sizes [aria-pressed='false']"))
      :retype(is_purl) => tab.press(if is_purl { "p" } else { "k" })
      :copy_round => tab.press("d")
      :remove_round => if tab.count(css(".round-number")) > 1 { tab.click("Remove this round") }
      :to_brim => tab.click("Brim")
      :undo => tab.press("ctrl+z")
      :reload => tab.reload()
    }

    (work, hat) = hat_in_hand(tab)
    if is_moved {
      done = rounds_done(tab)
      left[work] = Needles { done, rounds: hat[..done] }
    }

    needles = left.get(work) else Needles {}
    expect is_warned(tab) == (hat.first_items(needles.done) != needles.rounds)
    expect tally(tab).starts_with("{min(needles.done, hat.size)} of {hat.size} rounds")
  }
}

// The chosen size with its counts, and every stitch of its hat.
fn hat_in_hand(tab: BrowserTab) -> ((Size, Repeats), List<List<Stitch>>) {
  shelf = saved_shelf(tab)
  project = shelf.find(shelf.last_opened)
  (design, index) = (project.design, project.size_index())
  repeats = (design.fit(design.sizes[index]) else panic("nothing to cast on")).repeats
  ((index, repeats), samples.knitted(design.chart, repeats.around, repeats.up))
}
