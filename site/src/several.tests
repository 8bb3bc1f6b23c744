// The page's pattern for several sizes.
import test_tabs { BrowserTab, css, open_tab }
import ./chart { Chart }
import ./design { Design }
import ./examples
import ./helpers {
  cell, click_in_my_hats, copied_pattern, enter, knit_in, open_design, pattern_lines, shared_link,
  show_several, summary, tally, ticked, type_keys,
}
import ./knitter
import ./samples
import ./sizing { Gauge, HeadSize, Inches, Length }
import ./writing { Style }

with test_tabs

fn toggle(tab: BrowserTab, names: [Str]) {
  for name in names { tab.click("Include {name}") }
}

fn sized(name: Str, head: Length, height: Length = 1) -> HeadSize {
  HeadSize { name, head, height }
}

test "Little Hearts is written once for all five sizes" {
  tab = show_several(open_tab("/"))
  expect summary(tab) == [
    "Sizes: 24 weeks (28 weeks, 32 weeks, 36 weeks, Full term).",
    "For a head of 8.5 (10, 11.5, 12.75, 14) in.",
    "Finished hat: 8 (9, 10, 11, 13) in around, and 3.55 (4.09, 4.64, 5.18, 5.73) in high.",
    "Gauge: 8 stitches and 11 rounds per inch.",
  ]

  for line in [
    "Cast on 64 (72, 80, 88, 104) stitches loosely. Join in the round without twisting, and place a marker.",
    "Rounds 1–5: [k1, p1] 32 (36, 40, 44, 52) times.",
    "Round 6: k64 (72, 80, 88, 104).",
    "Round 10: [(k1, k2 CC) twice, k2] 8 (9, 10, 11, 13) times.",
    "Work rounds 6–11 a total of 4 (5, 6, 7, 8) times.",
    "Round 12: [k6, k2tog] 8 (9, 10, 11, 13) times. You have 56 (63, 70, 77, 91) stitches.",
    "Round 21: k2tog 8 (9, 10, 11, 13) times. You have 8 (9, 10, 11, 13) stitches.",
    "Cut the yarn, draw it through the remaining 8 (9, 10, 11, 13) stitches, and pull tight. Weave in the ends.",
  ] {
    expect pattern_lines(tab).has(line)
  }

  hats = [(8, 4), (9, 5), (10, 6), (11, 7), (13, 8)].map(
    ((around, up)) => samples.knitted(examples.all()[0].chart, around, up)
  )
  key = "\n\nKey\nk: knit\np: purl\nk CC: knit in contrast color\nk2tog: knit two together\n"
  for style in Style.all {
    tab.click(style.label)
    text = copied_pattern(tab)
    expect text.starts_with("Little Hearts\n{summary(tab).join("\n")}\n\nCast on\n")
    expect text.ends_with(if style == :abbreviated { key } else { "Weave in the ends.\n" })
    expect knitter.follow_sizes(text, 5) == hats
    expect knitter.follow_sizes(pattern_lines(tab).join("\n"), 5) == hats
  }
}

test "the switch starts at this size, and is remembered for every hat" {
  tab = open_tab("/")
  tab.click("Pattern")
  expect tab.attribute("This size", "aria-pressed") == "true" and tab.count(css(".ticks")) == 0
  tab.click("Several sizes")
  expect tab.is_disabled("Undo")
  tab.reload()
  click_in_my_hats(tab, "Open Pumpkin Seed")
  tab.click("Pattern")
  expect tab.attribute("Several sizes", "aria-pressed") == "true" and ticked(tab).size == 5
  toggle(tab, ["32 weeks"])
  tab.click("This size")
  expect summary(tab)[0] == "Size: 32 weeks, for a head of 11.5 in."
}

test "a round's edges are written once, in both wordings" {
  tab = show_several(open_design(examples.all()[3]))
  toggle(tab, ["32 weeks", "36 weeks", "Full term"])
  expect marks(tab).is_empty()
  expect pattern_lines(tab).has("Rounds 8–9: p1, k54 (60) CC, p1.")
  expect pattern_lines(tab).has("Round 17: k2tog 9 (10) times, k1. You have 10 (11) stitches.")
  tab.click("Spelled out")
  expect pattern_lines(tab).has("Rounds 8–9: purl 1, knit 54 (60) in contrast color, purl 1.")
}

test "clearing ticks comes down to one size's own pattern, and its tick stays" {
  tab = show_several(open_design(Design {
    name: "Three",
    chart: Chart.of(brim: "[kpkpkpkp]", body: "[kkkckkkk]", crown: "[kkkkkk/]"),
    gauge: Gauge { stitches: 8, rounds: 3 },
    ease: 0,
    sizes: [sized("A", 1), sized("B", 2), sized("C", 3, height: 2)],
  }))

  expect pattern_lines(tab)[1..5] == [
    "Round 1: [k1, p1] 4 (8, 12) times.",
    "Round 2: [k3, k1 CC, k4] 1 (2, 3) times.",
    "Work round 2 a total of 1 (1, 4) times.",
    "Round 3: [k6, k2tog] 1 (2, 3) times. You have 7 (14, 21) stitches.",
  ]

  toggle(tab, ["C"])
  expect not pattern_lines(tab).any(line => line.starts_with("Work"))
  expect summary(tab)[2] == "Finished hat: 1 (2) in around, and 1 in high."
  expect tab.is_enabled("Include B")
  toggle(tab, ["A"])
  expect pattern_lines(tab)[3] == "Round 3: [k6, k2tog] twice. (14 stitches)"
  expect tab.is_disabled("Include B") and ticked(tab) == ["B"]

  // C is the size that's chosen.
  only_ticked = copied_pattern(tab)
  tab.click("This size")
  tab.click("B")
  expect copied_pattern(tab) == only_ticked
}

test "every size is told its count if any has changed, with no commas in a list" {
  sizes: List<HeadSize> = [sized("A", 1), sized("B", 1.25)]
  small = Design { name: "Small", chart: Chart.of(brim: "kk[kk]kk /[vk]/"), ease: 0, sizes }
  expect pattern_lines(show_several(open_design(small)))[2]
    == "Round 2: k2tog, [kfb, k1] 2 (3) times, k2tog. You have 8 (11) stitches."

  large = Design {
    ..small,
    chart: Chart.of(brim: "[k] [v]"),
    gauge: Gauge { stitches: 20, rounds: 11 },
    sizes: [sized("A", 20), sized("B", 30)],
  }

  expect pattern_lines(show_several(open_design(large)))[2]
    == "Round 2: kfb 400 (600) times. You have 800 (1200) stitches."
}

test "the summary has the ticked sizes' warnings, and a flag withholds it all" {
  chart = Chart.of(brim: "[kkkkkkkk] ".repeat(5), body: "[kkkkkkkk] ".repeat(31))
  tab = show_several(open_design(Design { name: "Deep", chart }))
  expect pattern_lines(tab).has("Work rounds 6–36 a total of 1 (1, 1, 2, 2) times.")
  cautions: List<Text> = [
    "Take care, 28 weeks: this hat comes out too short for that head.",
    "Take care, 32 weeks: this hat comes out too short for that head.",
    "Take care, 36 weeks: this hat comes out too tall for that head.",
    "Take care, Full term: this hat comes out too tall for that head.",
  ]

  expect summary(tab)[4..] == cautions
  toggle(tab, ["32 weeks", "Full term"])
  expect summary(tab)[4..] == [cautions[0], cautions[2]]
  expect copied_pattern(tab).contains("per inch.\n{cautions[0]}\n{cautions[2]}\n\nCast on\n")

  tab.click("Chart")
  tab.click(cell(2, 1))
  type_keys(tab, "o")
  tab.click("Pattern")
  expect tab.is_visible("This hat can't be knitted yet") and tab.count(css(".leaflet, .bar")) == 0
}

test "ticks are saved, shared and undone with their sizes, and leave a place alone" {
  tab = open_tab("/")
  knit_in(tab, "32 weeks", 8)
  toggle(show_several(tab), ["24 weeks", "32 weeks"])
  expect pattern_lines(tab)[0].starts_with("Cast on 72 (88, 104) stitches")
  tab.click("Knit along")
  expect tally(tab) == "8 of 51 rounds done, in size 32 weeks"
  expect tab.count(css(".along .warning")) == 0

  tab.click("Sizes")
  enter(tab, "Name of size 4", "Late")
  tab.click("Remove 24 weeks")
  friend = open_tab(shared_link(tab), browser: "friend")
  expect summary(show_several(friend))[0] == "Sizes: 28 weeks (Late, Full term)."
  tab.reload()
  tab.click("Pattern")
  expect summary(tab)[0] == "Sizes: 28 weeks (Late, Full term)."

  toggle(tab, ["Late", "Full term"])
  tab.click("Sizes")
  tab.click("Remove 28 weeks")
  tab.click("Pattern")
  expect ticked(tab) == ["32 weeks", "Late", "Full term"]
  tab.click("Undo")
  expect ticked(tab) == ["28 weeks"]

  // The new size is a copy of the chosen one, which isn't ticked.
  tab.click("Sizes")
  tab.click("Add a size")
  tab.click("Pattern")
  expect ticked(tab) == ["28 weeks", "New size"]
}

test "a tick is undone from the keyboard, while its box has the focus" {
  tab = show_several(open_tab("/"))
  toggle(tab, ["28 weeks"])
  expect not tab.is_checked("Include 28 weeks")
  tab.press("ctrl+z")
  expect tab.is_checked("Include 28 weeks")
}

test "a tick stays with its size when another that's just like it is removed" {
  tab = show_several(open_design(Design {
    ..examples.blank(),
    sizes: List.filled(3, sized("Twin", 2)),
  }))

  tab.click(css(".ticks label:nth-child(2) input"))
  tab.click("Sizes")
  tab.click(css("tbody tr:first-child [aria-label='Remove Twin']"))
  tab.click("Pattern")
  expect [1, 2].map(at => tab.is_checked(css(".ticks label:nth-child({at}) input")))
    == [false, true]
}

fn marks(tab: BrowserTab) -> List<Text> { tab.texts(css(".leaflet mark")) }

test "the chosen size's figure is highlighted in every list, if that size is ticked" {
  tab = show_several(open_tab("/"))
  expect marks(tab)[..7] == ["32 weeks", "11.5", "10", "4.64", "80", "40", "80"]
  text = (summary(tab) + pattern_lines(tab)).join("\n")
  expect marks(tab).size == text.split_text(" (").list().size - 1
  expect marks(tab)[marks(tab).size - 3..] == ["10", "10", "10"]

  toggle(tab, ["28 weeks"])
  expect marks(tab)[..5] == ["32 weeks", "11.5", "10", "4.64", "80"]
  tab.click("24 weeks")
  expect marks(tab)[..5] == ["24 weeks", "8.5", "8", "3.55", "64"]
  tab.click("Full term")
  expect marks(tab)[..5] == ["Full term", "14", "13", "5.73", "104"]
  tab.click("28 weeks")
  expect marks(tab).is_empty()
  tab.click("32 weeks")
  tab.click("This size")
  expect marks(tab).is_empty()
}

// Twelve sizes with the longest names, whose counts are in the thousands.
fn twelve_sizes() -> Design {
  Design {
    name: "Twelve",
    chart: Chart.of(
      brim: "[k{"m".repeat(99)}]",
      body: "[{"kp".repeat(50)}]",
      crown: "[{"/".repeat(50)}]",
    ),
    gauge: Gauge { stitches: 19.75, rounds: 3.25 },
    sizes: List.filled_by(12, at => sized("{at}".pad_end(30, fill: 'W'), Inches(19 + at))),
  }
}

test "twelve sizes fit a phone and paper, where there are no ticks, switches or highlight" {
  set_time_limit(2m)
  tab = show_several(open_design(twelve_sizes()))
  tab.resize(320, 740)
  for part in ["html", ".ticks", ".written"] { expect not tab.overflows_horizontally(css(part)) }
  controls = [css(".ticks"), "Several sizes", "Abbreviated"]
  expect controls.all(control => tab.is_visible(control))

  // The highlight pads a figure, so one that has lost it is narrower.
  tab.resize(700, 1000)
  first_mark = css(".summary li:nth-child(2) mark")
  (shown, highlighted) = (copy pattern_lines(tab), tab.bounding_box(first_mark).width)
  tab.set_printing(true)
  for part in ["html", ".written"] { expect not tab.overflows_horizontally(css(part)) }
  expect not controls.any(control => tab.is_visible(control))
  expect pattern_lines(tab) == shown and tab.bounding_box(first_mark).width < highlighted
}

test "a chart at its limits is written out for twelve sizes" {
  set_time_limit(2m)
  chart = Chart.of(
    brim: "[k{"m".repeat(99)}]",
    body: "[{"kp".repeat(50)}] [{"k".repeat(100)}] ".repeat(74),
    crown: "[{"/".repeat(50)}]",
  )

  gauge = Gauge { stitches: 20, rounds: 20 }
  shown =
    pattern_lines(show_several(open_design(Design { ..twelve_sizes(), chart, gauge, ease: 0 })))
  rest = "40000, 42000, 44000, 46000, 48000, 50000, 52000, 54000, 56000, 58000, 60000"
  expect shown.size == 152 and shown[3] == "Round 3: k38000 ({rest})."
  expect shown[1].ends_with(" 580, 600) times. You have 38000 ({rest}) stitches.")
}
