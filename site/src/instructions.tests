import ./chart { Chart, Repeats }
import ./examples
import ./knitter
import ./pattern
import ./samples { Few, Idea }
import ./sizing { Inches }

fn written(chart: Chart, around: Size, up: Size, style: Style = :abbreviated) -> Text {
  for_sizes(chart, [(around, up)], style: style)
}

fn for_sizes(chart: Chart, sizes: [(Size, Size)], style: Style = :abbreviated) -> Text {
  repeats = sizes.map(((around, up)) => Repeats { around, up })
  plain_text(passages(pattern.write(chart, repeats) else panic("flagged"), style))
}

test "a hat is written out with like rounds together" {
  chart = Chart.of(brim: "[kpkp] [kpkp] [kpkp]", body: "[kkkk] [kko/]", crown: "[kk/] [kkk] [a]")
  expect written(chart, 12, 9) == """
    Cast on
    Cast on 48 stitches loosely. Join in the round without twisting, and place a marker.

    Brim
    Rounds 1–3: [k1, p1] 24 times.

    Body
    Round 4: k48.
    Round 5: [k2, yo, k2tog] 12 times.
    Work rounds 4–5 a total of 9 times.

    Crown
    Round 6: [k2, k2tog] 12 times. (36 stitches)
    Round 7: k36.
    Round 8: cdd 12 times. (12 stitches)

    Finish
    Cut the yarn, draw it through the remaining 12 stitches, and pull tight. Weave in the ends.
    """
}

test "a body that's missing or worked once isn't repeated" {
  expect written(Chart.of(body: "[k]"), 8, 2).contains("Work round 1 a total of 2 times.")
  expect not written(Chart.of(body: "[k]"), 8, 1).contains("Work")
  expect not written(Chart.of(brim: "[k]"), 8, 2).contains("Body")
}

test "a flagged chart has no pattern" {
  expect pattern.write(Chart.of(brim: "[kk] [k]"), [Repeats { around: 8, up: 1 }]) is none
}

test "a round gives the new count only if it has changed in this size" {
  chart = Chart.of(brim: "kk[vk] kk[o/k]", crown: "/[kkkm] k[ka]")
  expect written(chart, 1, 1).contains("""
    Round 1: k2, kfb, k1. (5 stitches)
    Round 2: k2, yo, k2tog, k1.

    Crown
    Round 3: k2tog, k3, M1.
    Round 4: k2, cdd. (3 stitches)
    """)
  expect written(chart, 2, 1).contains("Round 3: k2tog, [k3, M1] twice. (9 stitches)\n")
}

test "a knitter who follows the instructions knits exactly the chart" (
  idea: Idea,
  around: Few,
  up: Few,
  style: Style,
) {
  chart = idea.chart()
  expect knitter.follow_pattern(written(chart, around, up, style: style))
    == samples.knitted(chart, around, up)
}

test "several sizes share each line" {
  chart = Chart.of(brim: "[kpkpkpkp]", body: "[kkkckkkk]", crown: "[kkkkkk/]")
  expect for_sizes(chart, [(1, 1), (2, 1), (3, 4)]) == """
    Cast on
    Cast on 8 (16, 24) stitches loosely. Join in the round without twisting, and place a marker.

    Brim
    Round 1: [k1, p1] 4 (8, 12) times.

    Body
    Round 2: [k3, k1 CC, k4] 1 (2, 3) times.
    Work round 2 a total of 1 (1, 4) times.

    Crown
    Round 3: [k6, k2tog] 1 (2, 3) times. You have 7 (14, 21) stitches.

    Finish
    Cut the yarn, draw it through the remaining 7 (14, 21) stitches, and pull tight. Weave in the ends.
    """
  expect not for_sizes(chart, [(1, 1), (2, 1)]).contains("Work")
}

test "a figure that the sizes share is written as it is for one, and a list is always plain" {
  (doubled, halved) = (Chart.of(brim: "[v]"), Chart.of(brim: "[/]"))
  expect for_sizes(doubled, [(600, 1), (600, 1)])
    .contains("kfb 600 times. You have 1,200 stitches.")
  expect for_sizes(doubled, [(2, 1), (2, 1)]).contains("kfb twice. You have 4 stitches.")
  expect for_sizes(halved, [(1, 1), (1, 1)]).contains(": k2tog. You have 1 stitch.")
  expect for_sizes(halved, [(1, 1), (2, 1), (1200, 1)])
    .contains(": k2tog 1 (2, 1200) times. You have 1 (2, 1200) stitches.")
}

test "a knitter who takes her size's figure from every list knits exactly the chart in that size" (
  idea: Idea,
  first: (Few, Few),
  second: (Few, Few),
  more: List<(Few, Few)>,
  style: Style,
) {
  chart = idea.chart()
  sizes: List<(Size, Size)> =
    ([first, second] + more.first_items(2)).map(((around, up)) => (Size(around), Size(up)))
  text = for_sizes(chart, sizes, style: style)
  expect knitter.follow_sizes(text, sizes.size)
    == sizes.map(((around, up)) => samples.knitted(chart, around, up))
}

fn summary_of(design: Design, sizes: [HeadSize]) -> List<Text> {
  (sheet(design, sizes, :abbreviated) else panic("flagged")).summary.map(line => prose.text(line))
}

test "a summary lists its sizes' names even if they're alike, and the figures that differ" {
  (hearts, doll) = (examples.all()[0], HeadSize { name: "Doll", head: 10, height: 4 })
  expect summary_of(hearts, [doll, HeadSize { ..doll, height: 4.5 }]) == [
    "Sizes: Doll (Doll).",
    "For a head of 10 in.",
    "Finished hat: 9 in around, and 4.09 (4.64) in high.",
    "Gauge: 8 stitches and 11 rounds per inch.",
  ]
}

test "a summary ends with each size's own warnings, under its name" (
  idea: Idea,
  heads: (Few, Few, Few),
  height: Few,
) {
  sizes = [("A", heads.0), ("B", heads.1), ("A", heads.2)].map(((name, head)) => HeadSize {
    name,
    head: Inches(head),
    height: Inches(height),
  })

  design = Design { name: "Sample", chart: idea.chart(max_kinds: 2), sizes }
  expect summary_of(design, sizes)[4..] == sizes.flat_map(size => {
    summary_of(design, [size])[3..].map(line => line.replace("care:", "care, {size.name}:"))
  })
}
