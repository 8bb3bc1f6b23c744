import ./chart { Chart, Repeats }
import ./knitter
import ./pattern
import ./round { Round }
import ./stitch { Stitch }

fn written(chart: Chart, around: Size, up: Size, style: Style = :abbreviated) -> Text {
  plain_text(passages(pattern.write(chart, Repeats { around, up }) else panic("flagged"), style))
}

test "a hat is written out with like rounds together" {
  chart = Chart.of(brim: "[kpkp] [kpkp] [kpkp]", body: "[kkkk] [kko/]", crown: "[kk/] [kkk] [a]")
  expect written(chart, 12, 9) == """
    Cast on
    Cast on 48 stitches loosely. Join in the round without twisting, and place a marker.

    Brim
    Rounds 1–3: [k1, p1] 24 times.

    Body
    Round 4: k48.
    Round 5: [k2, yo, k2tog] 12 times.
    Work rounds 4–5 a total of 9 times.

    Crown
    Round 6: [k2, k2tog] 12 times. (36 stitches)
    Round 7: k36.
    Round 8: cdd 12 times. (12 stitches)

    Finish
    Cut the yarn, draw it through the remaining 12 stitches, and pull tight. Weave in the ends.
    """
}

test "a body that's missing or worked once isn't repeated" {
  expect written(Chart.of(body: "[k]"), 8, 2).contains("Work round 1 a total of 2 times.")
  expect not written(Chart.of(body: "[k]"), 8, 1).contains("Work")
  expect not written(Chart.of(brim: "[k]"), 8, 2).contains("Body")
}

test "a flagged chart has no pattern" {
  expect pattern.write(Chart.of(brim: "[kk] [k]"), Repeats { around: 8, up: 1 }) is none
}

type Few = Size where 1 <= it <= 4

// Takes the wanted stitches that fit on `given` loops, and knits any loops that are left.
fn fitted(wanted: [Stitch], given: Int) -> List<Stitch> {
  var row = List<Stitch>(), left = given
  for stitch in wanted.first_items(8) {
    if stitch.uses > left { continue }
    row.push(stitch)
    left -= stitch.uses
  }

  row + List.filled(left, Stitch.knit)
}

test "a knitter who follows the instructions knits exactly the chart" (
  ideas: List<(List<Stitch>, List<Stitch>, Few)>,
  body_at: u8,
  around: Few,
  up: Few,
  style: Style,
) {
  var rounds: List<Round> = [Round { before: [:purl], repeat: List.filled(6, Stitch.knit) }]
  for (edge, middle, copies) in ideas.first_items(6) {
    for _ in 0..copies {
      given = rounds[rounds.size - 1].makes()
      rounds.push(Round {
        repeat: fitted(middle, given.per_repeat),
        after: fitted(edge, given.extra),
      })
    }
  }

  // The body is the longest band from `start` that can follow itself.
  start = body_at % rounds.size
  end = start
    + (rounds[start..].find_last_where(round => round.makes() == rounds[start].uses()) else -1)
    + 1
  chart = Chart { rounds, body_start: start, body_end: end }
  in_order = rounds[..start] + rounds[start..end].repeat(up) + rounds[end..]
  expect knitter.follow_pattern(written(chart, around, up, style: style))
    == in_order.map(round => round.before + round.repeat.repeat(around) + round.after)
}
