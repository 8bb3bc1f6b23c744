import test_tabs { BrowserTab, css, open_tab }
import ./chart { Chart }
import ./design { Design }
import ./examples
import ./helpers {
  cell, copied_pattern, link_to, open_design, open_sizes, outcomes, pattern_lines, show_several,
  summary, type_keys,
}
import ./samples { Few, Idea }
import ./sizing { Gauge, HeadSize, Inches, Length }

with test_tabs

const plain = "[kkkkkkkk] "

// Opens the sizes of a hat that has only one, and whose rounds are each a tenth of an inch.
fn open_one_size(chart: Chart, head: Length, height: Length) -> BrowserTab {
  gauge = Gauge { stitches: 8, rounds: 10 }
  sizes: List<HeadSize> = [HeadSize { name: "Doll", head, height }]
  tab = open_design(Design { name: "Sample", chart, gauge, sizes })
  tab.click("Sizes")
  tab
}

fn badges(tab: BrowserTab) -> List<Text> { tab.texts(css("[data-field='fit'] .badge")) }

fn inches(tab: BrowserTab, field: Str) -> List<Text> { tab.texts(css("[data-field='{field}'] b")) }

// The lines that follow the summary's measurements.
fn shown_cautions(tab: BrowserTab) -> List<Text> {
  tab.click("Pattern")
  summary(tab)[3..]
}

test "a hat may be 20% smaller than the head, or 5% larger, and no more" {
  (design, size) = (examples.blank(), HeadSize { name: "Doll", head: 10, height: 4 })
  fit = design.fit(size) else panic("nothing to cast on")
  cases: List<(Inches, List<Warning>)> = [
    (7.99, [:too_tight]),
    (8, []),
    (10.5, []),
    (10.51, [:too_loose]),
  ]
  for (circumference, due) in cases {
    expect for_size(design, size, Fit { ..fit, circumference }) == due
  }
}

test "a repeat that's too wide for a head is pointed out" {
  tab = open_tab("/")
  tab.click(cell(1, 1))
  type_keys(tab, "k".repeat(36))
  tab.click("Sizes")

  // Only the first round is wider, so the body is left with two or three repeats of eight.
  expect outcomes(tab, "fit") == [
    "Too loose Body too tight",
    "Body too tight",
    "Too tight Body too tight",
    "Too loose Body too tight",
    "Body too tight",
  ]
  expect tab.has_text(css("aside"), "too tight for this head")
  tab.click("36 weeks")
  expect tab.has_text(css("aside"), "too loose for this head")
}

test "a hat that's too tight or too loose says so, on the page and in the copied text" {
  // A repeat is 4.5 inches wide, so a hat is 9 or 13.5 inches around.
  tab = open_design(Design { name: "Wide", chart: Chart.of(body: "[{"k".repeat(36)}]") })
  tab.click("Pattern")
  tight = "Take care: this hat comes out too tight for that head."
  loose = "Take care: this hat comes out too loose for that head."
  cases: List<(Text, Text, List<Text>)> = [
    ("24 weeks", "9", [loose]),
    ("28 weeks", "9", []),
    ("32 weeks", "9", [tight]),
    ("36 weeks", "13.5", [loose]),
    ("Full term", "13.5", []),
  ]

  for (size, around, told) in cases {
    tab.click(size)
    shown = summary(tab)
    expect shown[1].starts_with("Finished hat: {around} in around") and shown[3..] == told
    expect tab.count(css("aside .warning")) == told.size
    expect copied_pattern(tab).starts_with("Wide\n{shown.join("\n")}\n\nCast on\n")
  }
}

test "a hat of the wrong height is too tall or too short, and still has its instructions" {
  chart = Chart.of(brim: plain.repeat(5), body: plain.repeat(31))
  tab = open_design(Design { name: "Deep", chart })
  tab.click("Sizes")
  expect inches(tab, "hat_height") == ["3.27 in", "3.27 in", "3.27 in", "6.09 in", "6.09 in"]
  expect badges(tab) == ["Good", "Too short", "Too short", "Too tall", "Too tall"]
  expect shown_cautions(tab) == ["Take care: this hat comes out too short for that head."]
  expect tab.has_text(css("aside .warning"), "Too short")

  tab.click("36 weeks")
  expect tab.has_text(css("aside .warning"), "Too tall")
  expect copied_pattern(tab)
    .contains("\nTake care: this hat comes out too tall for that head.\n\nCast on\nCast on 88 ")
}

test "a hat may be 10% taller than was wanted, or 15% shorter, and no more" {
  for (rounds, verdict) in [(33, "Too short"), (34, "Good"), (44, "Good"), (45, "Too tall")] {
    expect badges(open_one_size(Chart.of(brim: plain.repeat(rounds)), 10, 4)) == [verdict]
  }
}

test "a hat that's too loose and too tall has both warnings, in that order" {
  tab = open_one_size(Chart.of(brim: "[{"k".repeat(40)}] ".repeat(50)), 9, 4)
  expect inches(tab, "circumference") + inches(tab, "hat_height") == ["10.00 in", "5.00 in"]
  expect badges(tab) == ["Too loose", "Too tall"]
  expect tab.texts(css("aside .warning b")) == ["Too loose", "Too tall"]
  expect shown_cautions(tab) == [
    "Take care: this hat comes out too loose for that head.",
    "Take care: this hat comes out too tall for that head.",
  ]
}

test "a body that's far narrower than the cast-on is too tight, in every size" {
  chart = Chart.of(brim: "[kkkkkkkk] [kkkkkkkk] [////]", body: "[kkkk]", crown: "[//] [/]")
  tab = open_design(Design { name: "Ruffle", chart })
  tab.click("Sizes")
  expect badges(tab) == List<Text>.filled(5, "Body too tight")
  expect inches(tab, "circumference")[0] == "8.00 in"
  tab.click("24 weeks")
  expect tab.texts(css("aside .warning b")) == ["Body too tight"]
  expect shown_cautions(tab)
    == ["Take care: this hat's body is only 4 in around, too tight for that head."]
  expect pattern_lines(tab)[0].starts_with("Cast on 64 ")
}

test "a body may be 20% smaller than the head, and no more" {
  chart = Chart.of(brim: "[kkkkkkkkk] [kkkkkkk/]", body: plain)
  tab = open_one_size(chart, 10, 4)
  expect badges(tab) == ["Good"] and outcomes(tab, "repeats") == ["8 72 sts"]
  expect badges(open_one_size(chart, 10.01, 4)) == ["Body too tight"]
}

test "a body is only too tight if there is one, and it's narrower than the cast-on" {
  // One repeat is 5 inches around, and the hat is an inch high.
  (wide, narrow) = ("[{"k".repeat(40)}] ", "[{"/".repeat(20)}]")
  expect badges(open_one_size(Chart.of(body: wide), 7, 1)) == ["Too tight"]
  no_body = Chart.of(brim: wide.repeat(9) + narrow)
  expect badges(open_one_size(no_body, 5, 1)) == ["Good"]
}

test "the body is measured at its narrowest round, and is told of between around and height" {
  // The 33 stitches of its middle round are 4.125 inches.
  waist = "[{"k".repeat(40)}] [{"/".repeat(7)}{"k".repeat(26)}] [{"v".repeat(7)}{"k".repeat(26)}]"
  tab = open_one_size(Chart.of(brim: "[{"k".repeat(40)}] ".repeat(9), body: waist), 7, 1)
  expect badges(tab) == ["Too tight", "Body too tight", "Too tall"]
  expect shown_cautions(tab) == [
    "Take care: this hat comes out too tight for that head.",
    "Take care: this hat's body is only 4.13 in around, too tight for that head.",
    "Take care: this hat comes out too tall for that head.",
  ]
}

test "a brim that pinches in and widens again is too tight, in every size" {
  chart = Chart.of(brim: "[kkkkkkkk] [////] [kkkk] [vvvv]", body: plain)
  tab = open_design(Design { name: "Pinched", chart })
  tab.click("Sizes")
  expect badges(tab) == List<Text>.filled(5, "Brim too tight")
  expect tab.count(css(".badge.danger[data-tip*='decreases in the brim']")) == 5
  tab.click("24 weeks")
  expect tab.texts(css("aside .warning"))
    == ["Brim too tight. This hat's brim pinches in too much to go on. Try fewer decreases in it."]
  expect shown_cautions(tab)
    == ["Take care: this hat's brim is only 4 in around, too tight for that head."]
}

test "a pinched brim is told of for each size in a pattern for several" {
  chart = Chart.of(brim: "[kkkkkkkk] [////] [kkkk] [vvvv]", body: "[kkkkkkkk]")
  told = summary(show_several(open_design(Design { name: "Pinched", chart })))[4..]
  expect told.size == 5
  expect told[0]
    == "Take care, 24 weeks: this hat's brim is only 4 in around, too tight for that head."
  expect told[4]
    == "Take care, Full term: this hat's brim is only 6.5 in around, too tight for that head."
}

test "a brim may be 20% smaller than the head, and no more" {
  chart = Chart.of(brim: "[kkkkkkk/] [kkkkkkkv]", body: "[kkkkkkkkk]")
  expect badges(open_one_size(chart, 10, 4)) == ["Good"]
  expect badges(open_one_size(chart, 10.01, 4)) == ["Brim too tight"]
}

test "a brim is only too tight if it's narrower than the cast-on, and than all of a body" {
  // One repeat is 5 inches around, and the hat is an inch high.
  (wide, halved, doubled) = ("[{"k".repeat(40)}] ", "[{"/".repeat(20)}] ", "[{"v".repeat(20)}] ")
  no_body = Chart.of(brim: halved + doubled, crown: wide.repeat(8))
  expect badges(open_one_size(no_body, 5, 1)) == ["Good"]
  as_cast_on = Chart.of(brim: wide + "[{"v".repeat(40)}]", body: "[{"k".repeat(80)}]")
  expect badges(open_one_size(as_cast_on, 7, 1)) == ["Too tight"]
  as_the_body = Chart.of(brim: halved + doubled, body: halved + doubled)
  expect badges(open_one_size(as_the_body, 5, 1)) == ["Body too tight"]
}

test "the brim is measured at its narrowest round, and is told of just before the body" {
  brim = "[{"/".repeat(20)}] [{"/".repeat(10)}] [{"vm".repeat(10)}]"
  tab = open_one_size(Chart.of(brim: brim, body: "[{"k".repeat(30)}] ".repeat(9)), 7, 1)
  expect badges(tab) == ["Too tight", "Brim too tight", "Body too tight", "Too tall"]
  expect shown_cautions(tab)[1..3] == [
    "Take care: this hat's brim is only 1.25 in around, too tight for that head.",
    "Take care: this hat's body is only 3.75 in around, too tight for that head.",
  ]
}

test "a hat that's far too wide above its cast-on edge is still good" {
  chart = Chart.of(brim: "[kkkkkkkk] [kkkkkkkk] [vvvvvvvv]", body: "[{"k".repeat(16)}]")
  tab = open_sizes(address: link_to(Design { name: "Flared", chart }))
  expect ["repeats", "circumference", "body", "hat_height", "fit"].map(
    name => outcomes(tab, name)[2]
  ) == ["10 80 sts", "10.00 in 25.4 cm", "47× 50 rounds in all", "4.55 in 11.6 cm", "Good"]
}

test "each warning has its own badge, tip and note" {
  tab = open_sizes(address: link_to(Design {
    name: "Everything",
    chart: Chart.of(
      brim: "[{"/".repeat(20)}] [{"/".repeat(10)}] [{"v".repeat(10)}]",
      body: "[{"k".repeat(20)}] ".repeat(30),
    ),
    gauge: Gauge { stitches: 8, rounds: 10 },
    sizes: [HeadSize { name: "A", head: 7, height: 2 }, HeadSize { name: "B", head: 9, height: 4 }],
  }))

  expect outcomes(tab, "fit") == [
    "Too tight Brim too tight Body too tight Too tall",
    "Too loose Brim too tight Body too tight Too short",
  ]
  expect tab.texts(css(".badge.warning")) == ["Too loose", "Too short"]
  expect tab.count(css(".badge.danger")) == 6

  tips = [(1, 1), (1, 2), (1, 3), (1, 4), (2, 1), (2, 4)].map(((row, number)) => {
    tab.attribute(css("tbody tr:nth-child({row}) .badge:nth-child({number})"), "data-tip") else ""
  })

  expect tips == [
    "Over 20% smaller than the head. Try a narrower repeat, or less stretch.",
    "The brim pinches in to over 20% smaller than the head. Try fewer decreases in the brim.",
    "The body is over 20% smaller than the head. Try fewer decreases below the crown.",
    "Over 10% taller than was wanted. Try fewer rounds in the brim, body or crown.",
    "Over 5% larger than the head. Try a narrower repeat, or more stretch.",
    "Over 15% shorter than was wanted. Try more rounds, or a body of just a few.",
  ]

  narrow: List<Text> = [
    "Brim too tight. This hat's brim pinches in too much to go on. Try fewer decreases in it.",
    "Body too tight. This hat narrows too much to go on. Try fewer decreases below the crown.",
  ]

  tab.click("A")
  expect tab.texts(css("aside .warning")) == [
    "Too tight. The nearest whole repeat is too tight for this head. A narrower repeat would fit better.",
    narrow[0],
    narrow[1],
    "Too tall. This hat could slip over a baby's face. Try fewer rounds in the brim, body or crown.",
  ]

  tab.click("B")
  expect tab.texts(css("aside .warning")) == [
    "Too loose. The nearest whole repeat is too loose for this head. A narrower repeat would fit better.",
    narrow[0],
    narrow[1],
    "Too short. This hat may not stay on. Add rounds, or use a body of just a few, which repeats to the height.",
  ]
}

test "the longest badge isn't cut off on a small phone" {
  tab = open_one_size(Chart.of(brim: "[//]", body: "[kk]"), 10, 4)
  tab.resize(320, 740)
  expect badges(tab) == ["Body too tight"]
  expect not tab.overflows_horizontally(css("td:has(.badge)"))
}

test "a printed pattern has its warnings" {
  tab = open_one_size(Chart.of(brim: plain.repeat(45)), 10, 4)
  tab.click("Pattern")
  tab.set_printing(true)
  expect tab.is_visible("Take care: this hat comes out too tall for that head.")
}

// What a hat is to be told of, from knitting it and measuring it: each badge, and its line.
fn due_warnings(design: Design, size: HeadSize) -> List<(Text, Text)> {
  repeats = (design.fit(size) else panic("nothing to cast on")).repeats
  hat = samples.knitted(design.chart, repeats.around, repeats.up)
  (cast_on, head) = (hat[0].sum(stitch => Int(stitch.uses)), size.head.units)
  (around, high) =
    (hundredths(cast_on, design.gauge.stitches), hundredths(hat.size, design.gauge.rounds))

  var found = List<(Text, Text)>()
  if around * 100 < head * 80 { found.push(("Too tight", "hat comes out too tight")) }
  if around * 100 > head * 105 { found.push(("Too loose", "hat comes out too loose")) }
  made = hat.map(round => round.sum(stitch => Int(stitch.makes)))
  body = made[design.chart.body_start..design.chart.body_end]
  if not body.is_empty() and made[..design.chart.body_start].min() is some(fewest) {
    width = hundredths(fewest, design.gauge.stitches)
    if fewest < cast_on and body.all(count => fewest < count) and width * 100 < head * 80 {
      shown = "{Inches.units(width)}".without_trailing_zeros()
      found.push(("Brim too tight", "hat's brim is only {shown} in around, too tight"))
    }
  }

  if body.min() is some(fewest) {
    width = hundredths(fewest, design.gauge.stitches)
    if fewest < cast_on and width * 100 < head * 80 {
      shown = "{Inches.units(width)}".without_trailing_zeros()
      found.push(("Body too tight", "hat's body is only {shown} in around, too tight"))
    }
  }

  if high * 100 > size.height.units * 110 { found.push(("Too tall", "hat comes out too tall")) }
  if high * 100 < size.height.units * 85 { found.push(("Too short", "hat comes out too short")) }
  found.map(((badge, words)) => (badge, "Take care: this {words} for that head."))
}

fn hundredths(count: Int, per_inch: Inches) -> Int {
  (Inches.from_ratio(count * 100, per_inch.units, :half_up) else panic("too long")).units
}

test "the table, the picture and the pattern all give every warning that a knitted hat is due" (
  idea: Idea,
  head: Few,
  height: Few,
) {
  set_time_limit(5m)
  size = HeadSize { name: "Doll", head: Inches(head), height: Inches(height) }
  gauge = Gauge { stitches: 3, rounds: 2.5 }
  design = Design { name: "Sample", chart: idea.chart(max_kinds: 2), gauge, sizes: [size] }
  wanted = due_warnings(design, size).map(due => due.0)

  tab = open_design(design)
  tab.click("Sizes")
  expect badges(tab) == if wanted.is_empty() { ["Good"] } else { wanted }
  expect tab.count(css("[data-field='fit'] [data-tip]")) == wanted.size
  expect shown_cautions(tab) == due_warnings(design, size).map(due => due.1)
  expect tab.texts(css("aside .warning b")) == wanted
}
