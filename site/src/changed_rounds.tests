// Knit along never goes on from changed rounds without saying so.
import test_tabs { BrowserTab, css, open_tab }
import ./chart { Chart, Repeats }
import ./design { Design }
import ./helpers {
  cell, drawn_round, knit_in, open_design, prompt_lines, rounds_done, saved_shelf, tally,
  type_in_round, warns_of_changed_rounds,
}
import ./samples { Few }
import ./sizing { Gauge, HeadSize }
import ./stitch { Stitch }

with test_tabs

test "copying a round that's been knitted is warned of in that size, until she goes on" {
  tab = open_tab("/")
  knit_in(tab, "32 weeks", 8)
  type_in_round(tab, 2, "d")
  expect warns_of_changed_rounds(tab) and tally(tab).starts_with("8 of 52 rounds")
  tab.reload()
  expect warns_of_changed_rounds(tab)
  tab.click("24 weeks")
  expect not warns_of_changed_rounds(tab)
  tab.click("32 weeks")
  expect warns_of_changed_rounds(tab)
  tab.click("Round done")
  expect not warns_of_changed_rounds(tab) and tally(tab).starts_with("9 of 52 rounds")
}

test "a changed stitch is warned of until it's put back, by Undo or by hand" {
  tab = open_tab("/")
  knit_in(tab, "32 weeks", 8)
  type_in_round(tab, 1, "p")
  expect warns_of_changed_rounds(tab) and tally(tab).starts_with("8 of 51 rounds")
  tab.click("Undo")
  expect not warns_of_changed_rounds(tab)
  tab.click("Redo")
  expect warns_of_changed_rounds(tab)
  type_in_round(tab, 1, "k")
  expect not warns_of_changed_rounds(tab) and tally(tab).starts_with("8 of 51 rounds")
}

test "a change to a round that's still to come isn't warned of" {
  tab = open_tab("/")
  knit_in(tab, "32 weeks", 8)
  for round in [13, 9] {
    type_in_round(tab, round, "p")
    expect not warns_of_changed_rounds(tab) and tally(tab).starts_with("8 of 51 rounds")
  }

  type_in_round(tab, 8, "p")
  expect warns_of_changed_rounds(tab)
}

test "Undo takes back an edit to the next round, with no warning, and leaves her place" {
  tab = open_tab("/")
  type_in_round(tab, 9, "p")
  knit_in(tab, "32 weeks", 8)
  expect prompt_lines(tab)[1] == "[p1, k5 CC, k2] 10 times"
  tab.click("Undo")
  expect prompt_lines(tab)[1] == "[k1, k5 CC, k2] 10 times" and not warns_of_changed_rounds(tab)
  expect tally(tab) == "8 of 51 rounds done, in size 32 weeks"
}

test "Back and Start over each end the warning, in their own size alone" {
  tab = open_tab("/")
  knit_in(tab, "32 weeks", 8)
  knit_in(tab, "24 weeks", 3)
  type_in_round(tab, 1, "p")
  expect warns_of_changed_rounds(tab)
  tab.click("Back")
  expect not warns_of_changed_rounds(tab) and tally(tab).starts_with("2 of 39 rounds")
  tab.click("32 weeks")
  expect warns_of_changed_rounds(tab)
  tab.click("Start over")
  tab.click("Yes, start over")
  expect not warns_of_changed_rounds(tab) and tally(tab).starts_with("0 of 51 rounds")
}

test "rounds that are charted differently but knitted alike aren't warned of" {
  tab = open_design(Design { name: "Band", chart: Chart.of(brim: "[kp]k [kp]k [kp]k") })
  knit_in(tab, "32 weeks", 2)
  type_in_round(tab, 1, "k[pk]")
  expect drawn_round(tab, 1) == "k[pk]"
    and not warns_of_changed_rounds(tab)
    and tally(tab).starts_with("2 of 3 rounds")
  type_in_round(tab, 2, "d")
  expect not warns_of_changed_rounds(tab) and tally(tab).starts_with("2 of 4 rounds")
}

test "taking away the last round that was knitted is warned of" {
  tab = open_design(Design { name: "Band", chart: Chart.of(brim: "[kp] [kp] [kp]") })
  knit_in(tab, "32 weeks", 3)
  tab.click("Chart")
  tab.click("Remove this round")
  expect warns_of_changed_rounds(tab) and tally(tab).starts_with("2 of 2 rounds")
}

type Act =
  | knit
  | back
  | other_size
  | retype(Bool)
  | copy_round
  | remove_round
  | to_brim
  | undo
  | reload

// Where a knitter last left a size, and the rounds that she had knitted by then.
data Needles { done: Size = 0, rounds: List<List<Stitch>> = [] }

test "whatever is done to a chart, she's warned just when it isn't what's on her needles" (
  acts: List<(Act, Few)>,
) {
  set_time_limit(10m)
  tab = open_design(Design {
    name: "Small",
    chart: Chart.of(brim: "[k] [p]", body: "[k] [p]", crown: "[k]"),
    gauge: Gauge { stitches: 2, rounds: 7 },
    sizes: ["A", "B"].map(name => HeadSize { name, head: 1, height: 1 }),
  })

  knit_in(tab, "A", 4)
  (start, first_hat) = hat_in_hand(tab)
  var left = Map<(Size, Repeats), Needles>()
  left[start] = Needles { done: 4, rounds: first_hat[..4] }
  for (act, number) in acts.first_items(5) {
    if act is :retype(_) | :copy_round | :remove_round | :to_brim {
      tab.click("Chart")
      tab.click(cell(min(number, tab.count(css(".round-number"))), 1))
    }

    button = if act == :knit { "Round done" } else { "Back" }
    is_moved = act is :knit | :back and tab.is_enabled(button)
    match act {
      :knit | :back => if is_moved { tab.click(button) }
      :other_size => tab.click(css("aside .sizes [aria-pressed='false']"))
      :retype(is_purl) => tab.press(if is_purl { "p" } else { "k" })
      :copy_round => tab.press("d")
      :remove_round => if tab.count(css(".round-number")) > 1 { tab.click("Remove this round") }
      :to_brim => tab.click("Brim")
      :undo => tab.press("ctrl+z")
      :reload => tab.reload()
    }

    (work, hat) = hat_in_hand(tab)
    if is_moved {
      done = rounds_done(tab)
      left[work] = Needles { done, rounds: hat[..done] }
    }

    needles = left.get(work) else Needles {}
    expect warns_of_changed_rounds(tab) == (hat.first_items(needles.done) != needles.rounds)
    expect tally(tab).starts_with("{min(needles.done, hat.size)} of {hat.size} rounds")
  }
}

// The chosen size with its counts, and every stitch of its hat.
fn hat_in_hand(tab: BrowserTab) -> ((Size, Repeats), List<List<Stitch>>) {
  shelf = saved_shelf(tab)
  project = shelf.find(shelf.last_opened)
  (design, index) = (project.design, project.size_index())
  repeats = (design.fit(design.sizes[index]) else panic("nothing to cast on")).repeats
  ((index, repeats), samples.knitted(design.chart, repeats.around, repeats.up))
}
