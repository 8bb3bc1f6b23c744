// What Knit along shows for each round.
import test_tabs { css, open_tab }
import ./chart { Chart }
import ./design { Design }
import ./helpers { cell, knit_in, open_design, prompt_lines, tally, type_keys }
import ./knitter
import ./samples { Idea }
import ./sizing { Gauge, HeadSize }
import ./stitch { Stitch }
import ./writing { Style }

with test_tabs

test "a hat is knitted from its cast-on, around the body, to its last round" {
  tab = open_tab("/")
  knit_in(tab, "24 weeks", 0)
  expect prompt_lines(tab)[0].starts_with("Cast on 64 stitches") and tab.is_disabled("Back")

  var rounds = List<Text>()
  while not tab.is_disabled("Round done") {
    rounds.append(tab.texts(css(".marked .round-number")))
    tab.click("Round done")
  }

  body = "6 7 8 9 10 11 "
  expect rounds.join(" ") == "1 2 3 4 5 {body.repeat(4)}12 13 14 15 16 17 18 19 20 21"
  expect prompt_lines(tab)[1].contains("the remaining 8 stitches")
  tab.click("Back")
  expect prompt_lines(tab) == ["Round 21 Crown", "k2tog 8 times", "You'll end with 8 stitches."]
}

test "the counts take in the stitches outside the repeat, and an increase in the first round" {
  tab = open_design(Design {
    name: "Edges",
    chart: Chart.of(brim: "v[kvkp]p", body: "kk[kkkkk]p kk[o/kkk]p", crown: "/[a/]k"),
    gauge: Gauge { stitches: 4, rounds: 6 },
    sizes: [HeadSize { name: "Doll", head: 6, height: 1 }],
  })

  // The aim is 21.6 stitches, so there are five repeats of four, and two at the edges.
  tab.click("Knit along")
  expect prompt_lines(tab) == [
    "Cast on 22 stitches loosely. Join in the round without twisting, and place a marker.",
    "Round 1 Brim",
    "kfb, [k1, kfb, k1, p1] 5 times, p1",
    "You'll end with 28 stitches.",
  ]

  tab.click("Round done")
  expect prompt_lines(tab)
    == ["Round 2 Body, time 1 of 2", "k27, p1", "You'll end with 28 stitches."]
  for _ in 0..4 { tab.click("Round done") }
  tab.click("Spelled out")
  expect prompt_lines(tab) == [
    "Round 4 Crown",
    "knit two together, [center double decrease, knit two together] 5 times, knit 1",
    "You'll end with 12 stitches.",
  ]

  tab.click("Round done")
  expect prompt_lines(tab)[1].contains("the remaining 12 stitches,")
  expect tally(tab) == "6 of 6 rounds done, in size Doll" and tab.count(css(".marked")) == 0
}

test "a knitter who is only shown a round at a time knits exactly the chart" (
  idea: Idea,
  style: Style,
) {
  set_time_limit(10m)
  size = HeadSize { name: "Doll", head: 5, height: 1.5 }
  gauge = Gauge { stitches: 4, rounds: 6 }
  design = Design { name: "Sample", chart: idea.chart(max_kinds: 2), gauge, sizes: [size] }
  tab = open_design(design)
  tab.click("Knit along")
  tab.click(style.label)

  var hat = List<List<Stitch>>(), on_needles = knitter.count_in(prompt_lines(tab)[0], "Cast on ")
  while not tab.is_disabled("Round done") {
    [.., words, ending] = prompt_lines(tab) else panic("no round is shown")
    knitter.knit(edit hat, edit on_needles, knitter.follow_round(words))
    expect knitter.count_in(ending, "You'll end with ") == on_needles
    tab.click("Round done")
  }

  expect knitter.count_in(prompt_lines(tab)[1], "the remaining ") == on_needles
  fit = design.fit(size) else panic("nothing to cast on")
  expect hat == samples.knitted(design.chart, fit.repeats.around, fit.repeats.up)
}

test "the picture has only the rounds that are done" {
  tab = open_tab("/")
  knit_in(tab, "24 weeks", 6)
  expect tab.attribute(css("aside .contrast"), "d") == ""
  tab.click("Round done")
  expect tab.attribute(css("aside .contrast"), "d") != ""
  expect tab.count(css("aside .to-come")) == 1
  tab.click("Pattern")
  expect tab.count(css("aside .to-come")) == 0
}

test "a flagged chart can't be knitted along with" {
  tab = open_tab("/")
  tab.click(cell(3, 1))
  type_keys(tab, "o")
  tab.click("Knit along")
  expect tab.is_visible("This hat can't be knitted yet")
}
