import ./knitter

fn written(symbols: Str, around: Size, style: Style = :abbreviated) -> Text {
  round_text(Round.from_symbols(symbols) else panic("not a round"), around, style)
}

expect written("[kkkk]", 16) == "k64"
expect written("k[kkkk]kp", 16) == "k66, p1"
expect written("[kpkpkpkp]", 8) == "[k1, p1] 32 times"
expect written("[kkkkkk/]", 2) == "[k6, k2tog] twice"
expect written("[kkkkkk/]", 1) == "k6, k2tog"
expect written("[////]", 8) == "k2tog 32 times"
expect written("p[kko\\o\\o\\]vm", 8) == "p1, [k2, (yo, ssk) 3 times] 8 times, kfb, M1"
expect written("[kko/o/]", 3) == "[k2, (yo, k2tog) twice] 3 times"
expect written("[cckttaa]", 5) == "[k2 CC, k1, k2 tbl, cdd twice] 5 times"

expect written("[cpo/]", 9, style: :spelled_out)
  == "[knit 1 in contrast color, purl 1, yarn over, knit two together] 9 times"

// Random stitches seldom repeat, so the rounds are built from pieces that do.
type Few = Size where it <= 4

fn join(pieces: [(List<Stitch>, Few)]) -> List<Stitch> {
  pieces.first_items(4).flat_map(((stitches, times)) => stitches.first_items(5).repeat(times))
}

test "a knitter who follows the words works exactly the round's stitches" (
  before: List<(List<Stitch>, Few)>,
  repeat: List<(List<Stitch>, Few)>,
  after: List<(List<Stitch>, Few)>,
  around: Few,
  style: Style,
) {
  round = Round { before: join(before), repeat: join(repeat), after: join(after) }
  expected = round.before + round.repeat.repeat(around) + round.after
  expect knitter.follow_round(round_text(round, around, style)) == expected
}
