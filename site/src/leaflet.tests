import test_tabs { css, open_tab }
import ./chart { Chart }
import ./design { Design }
import ./examples
import ./helpers {
  cell, click_in_my_hats, copied_pattern, drawn_round, open_design, pattern_lines, summary,
  type_keys,
}
import ./knitter
import ./round { Round }
import ./samples
import ./sizing { Gauge, HeadSize }
import ./writing { Style }

with test_tabs

// This is the example in README.md.
test "a new hat is given a crown, and written out for 24 weeks" {
  tab = open_tab("/")
  click_in_my_hats(tab, "New hat")
  for label in ["Shape a crown", "24 weeks", "Pattern"] { tab.click(label) }
  expect summary(tab) == [
    "Size: 24 weeks, for a head of 8.5 in.",
    "Finished hat: 8 in around, and 3.55 in high.",
    "Gauge: 8 stitches and 11 rounds per inch.",
  ]

  lines = pattern_lines(tab)
  expect lines[..5] == [
    "Cast on 64 stitches loosely. Join in the round without twisting, and place a marker.",
    "Rounds 1–4: [k1, p1] 32 times.",
    "Round 5: k64.",
    "Work round 5 a total of 25 times.",
    "Round 6: [k6, k2tog] 8 times. (56 stitches)",
  ]

  expect lines[lines.size - 2..] == [
    "Round 15: k2tog 8 times. (8 stitches)",
    "Cut the yarn, draw it through the remaining 8 stitches, and pull tight. Weave in the ends.",
  ]
}

test "the pattern is written for the chosen size" {
  tab = open_tab("/")
  tab.click("Pattern")
  tab.click("28 weeks")
  expect summary(tab) == [
    "Size: 28 weeks, for a head of 10 in.",
    "Finished hat: 9 in around, and 4.09 in high.",
    "Gauge: 8 stitches and 11 rounds per inch.",
  ]

  lines = pattern_lines(tab)
  expect lines[0].starts_with("Cast on 72 stitches")
  expect lines[1..4]
    == ["Rounds 1–5: [k1, p1] 36 times.", "Round 6: k72.", "Round 7: [k3, k1 CC, k4] 9 times."]
  expect lines[8..10]
    == ["Work rounds 6–11 a total of 5 times.", "Round 12: [k6, k2tog] 9 times. (63 stitches)"]
  expect tab.texts(css(".key b")) == ["k", "p", "k CC", "k2tog"]
}

test "the words on the page expand to the chart on the page" {
  tab = open_tab("/")
  tab.click(cell(6, 1))
  type_keys(tab, "o/o\\tttp")
  tab.click("Pattern")
  charted = List.filled_by(21, at => {
    round = Round.from_symbols(drawn_round(tab, at + 1)) else panic("unreadable")
    round.repeat.repeat(10)
  })

  for style in Style.all {
    tab.click(style.label)
    expect knitter.follow_pattern(pattern_lines(tab).join("\n"))
      == charted[..5] + charted[5..11].repeat(6) + charted[11..]
  }
}

test "the pattern is copied as it's worded" {
  tab = open_tab("/")
  tab.click("Pattern")
  tab.click("Spelled out")
  copied = copied_pattern(tab)
  expect tab.is_visible("Copied the pattern.")
  expect copied.starts_with("Little Hearts\nSize: 32 weeks, for a head of 11.5 in.\n")
  expect copied.ends_with("the remaining 10 stitches, and pull tight. Weave in the ends.\n")
  expect knitter.follow_pattern(copied) == samples.knitted(examples.all()[0].chart, 10, 6)
  expect copied.contains("\nRound 12: [knit 6, knit two together] 10 times. (70 stitches)\n")
}

test "abbreviated text is copied with its key" {
  tab = open_tab("/")
  tab.click("Pattern")
  expect copied_pattern(tab).ends_with(
    "the ends.\n\nKey\nk: knit\np: purl\nk CC: knit in contrast color\nk2tog: knit two together\n"
  )
}

test "the key explains every stitch in the chart, in the repeat or outside it" {
  tab = open_design(Design { name: "Sampler", chart: Chart.of(brim: `v[kpcto/\]ma`) })
  tab.click("Pattern")
  expect tab.texts(css(".key li")) == [
    "k knit",
    "p purl",
    "k CC knit in contrast color",
    "k tbl knit through the back loop",
    "yo yarn over",
    "M1 make one: lift the bar between two stitches, and knit into its back",
    "kfb knit into the front and the back of one stitch",
    "k2tog knit two together",
    "ssk slip two knitwise, one at a time, and knit them together through the back",
    "cdd center double decrease: slip two together knitwise, knit one, pass both over",
    "Repeats around the hat",
  ]

  copied = copied_pattern(tab).cut_text("\n\nKey\n").1 else ""
  expect copied.lines()[5]
    == "M1: make one: lift the bar between two stitches, and knit into its back"
  expect copied.lines()
      .map(line => line.cut_text(": "))
      .map(((name, how)) => "{name} {how else ""}")
    == tab.texts(css(".key li"))[..10]
}

test "a chart at its limits is written out, with counts in the thousands" {
  set_time_limit(2m)

  // One stitch in the repeat grows to a hundred, so the largest head gets 600 repeats.
  chart = Chart.of(
    brim: "[k{"m".repeat(99)}]",
    body: "[{"kp".repeat(50)}] [{"k".repeat(100)}] ".repeat(74),
    crown: "[{"/".repeat(50)}]",
  )

  sizes = List.filled(12, HeadSize { name: "Giant", head: 30, height: 15 })
  gauge = Gauge { stitches: 20, rounds: 20 }
  tab = open_design(Design { name: "Limits", chart, gauge, ease: 0, sizes })
  tab.click("Pattern")
  lines = pattern_lines(tab)
  expect lines.size == 153 and lines[0].starts_with("Cast on 600 stitches")
  expect lines[1..4] == [
    "Round 1: [k1, M1 99 times] 600 times. (60,000 stitches)",
    "Round 2: [k1, p1] 30000 times.",
    "Round 3: k60000.",
  ]

  expect lines[150..152]
    == ["Work rounds 2–149 a total of 2 times.", "Round 150: k2tog 30000 times. (30,000 stitches)"]
}

test "a flagged chart gets no instructions until it's mended" {
  tab = open_tab("/")
  tab.click(cell(3, 1))
  type_keys(tab, "/")
  tab.click("Pattern")
  expect tab.is_visible("This hat can't be knitted yet") and tab.count(css(".line")) == 0
  tab.click("Back to the chart")
  tab.click("Undo")
  tab.click("Pattern")
  expect tab.count(css(".line")) == 20
}

test "a printed chart fits the paper at any width, with its round numbers apart" {
  set_time_limit(2m)
  for cells in [8, 30, 60, 100] {
    chart = Chart.of(body: "[{"k".repeat(cells)}] ".repeat(3))
    tab = open_design(Design { name: "Printed", chart })
    tab.click("Pattern")
    tab.resize(700, 1000)
    tab.set_printing(true)
    numbers = tab.bounding_boxes(css(".round-number"))
    for at in 1..numbers.size { expect not numbers[at].overlaps(numbers[at - 1]) }
    expect numbers.size == 3 and not tab.overflows_horizontally(css(".printed"))
    tab.set_printing(false)
  }
}
