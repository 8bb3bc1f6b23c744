import ./knitter
import ./samples { Few, FewOrNone }
import ./wording { shorten_alike }

fn written(symbols: Str, around: Size, style: Style = :abbreviated) -> Text {
  round_text(Round.from_symbols(symbols) else panic("not a round"), around, style)
}

expect written("[kkkk]", 16) == "k64"
expect written("k[kkkk]kp", 16) == "k66, p1"
expect written("[kpkpkpkp]", 8) == "[k1, p1] 32 times"
expect written("[kkkkkk/]", 2) == "[k6, k2tog] twice"
expect written("[kkkkkk/]", 1) == "k6, k2tog"
expect written("[////]", 8) == "k2tog 32 times"
expect written("p[kko\\o\\o\\]vm", 8) == "p1, [k2, (yo, ssk) 3 times] 8 times, kfb, M1"
expect written("[kko/o/]", 3) == "[k2, (yo, k2tog) twice] 3 times"
expect written("[cckttaa]", 5) == "[k2 CC, k1, k2 tbl, cdd twice] 5 times"

expect written("[cpo/]", 9, style: :spelled_out)
  == "[knit 1 in contrast color, purl 1, yarn over, knit two together] 9 times"

// Random stitches seldom repeat, so the rounds are built from pieces that do.
fn join(pieces: [(List<Stitch>, FewOrNone)]) -> List<Stitch> {
  pieces.first_items(4).flat_map(((stitches, times)) => stitches.first_items(5).repeat(times))
}

test "a knitter who follows the words works exactly the round's stitches" (
  before: List<(List<Stitch>, FewOrNone)>,
  repeat: List<(List<Stitch>, FewOrNone)>,
  after: List<(List<Stitch>, FewOrNone)>,
  around: FewOrNone,
  style: Style,
) {
  round = Round { before: join(before), repeat: join(repeat), after: join(after) }
  expected = round.before + round.repeat.repeat(around) + round.after
  expect knitter.follow_round(round_text(round, around, style)) == expected
}

fn for_sizes(round: Round, arounds: [Size], style: Style = :abbreviated) -> Text {
  prose.text(wording_text(shorten_alike(round, arounds), style))
}

fn listing(symbols: Str, arounds: [Size]) -> Text {
  for_sizes(Round.from_symbols(symbols) else panic("not a round"), arounds)
}

expect listing("[kkkk]", [16, 18, 300]) == "k64 (72, 1200)"
expect listing("[kcckcckk]", [8, 9]) == "[(k1, k2 CC) twice, k2] 8 (9) times"
expect listing("[/]k", [1, 2, 1200]) == "k2tog 1 (2, 1200) times, k1"
expect listing("[kkkp]", [2, 2]) == "[k3, p1] twice"
expect listing("[kkkp]", [1, 1]) == "k3, p1"

// With one repeat, these sizes' own wordings have no brackets.
expect listing("[kkkckkkk]", [1, 2, 3]) == "[k3, k1 CC, k4] 1 (2, 3) times"
expect listing("k[kp]p", [2, 1]) == "k1, [k1, p1] 2 (1) times, p1"

// The first size's own wording is "(k2, p1) twice".
expect listing("kkp[k]p", [2, 3]) == "k2, p1, k2 (3), p1"
expect listing("o/o/kkkpk[k]kp", [1, 2]) == "(yo, k2tog) twice, k3, p1, k3 (4), p1"

// These sizes' own wordings differ only in figures, though not in the repeat's.
expect listing("kkpkkp[k]pkkkpkkkp", [2, 3]) == "(k2, p1) 3 (2) times, (k3, p1) 2 (3) times"

// Every stitch of a round counts here, so the fewer kinds there are, the more its sizes' groups
// differ.
fn of_two_kinds(choices: [Bool]) -> List<Stitch> {
  choices.first_items(8).map(is_purl => if is_purl { Stitch.purl } else { Stitch.knit })
}

test "a knitter who takes her size's figures works exactly the round's stitches" (
  edges: (List<Bool>, List<Bool>),
  repeat: List<(List<Stitch>, FewOrNone)>,
  arounds: (Few, Few, Few),
  style: Style,
) {
  sizes: List<Size> = [arounds.0, arounds.1, arounds.2]
  for stitches in [join(repeat), [:knit], [:purl, :knit]] {
    round = Round { before: of_two_kinds(edges.0), repeat: stitches, after: of_two_kinds(edges.1) }
    text = for_sizes(round, sizes, style: style)
    for size, around in sizes {
      expect knitter.follow_round(knitter.in_size(text, size, 3))
        == round.before + round.repeat.repeat(around) + round.after
    }
  }
}

test "a repeat of one stitch is worded as if it were all charted" (
  edges: (List<Bool>, List<Bool>),
  around: Few,
) {
  (before, after) = (of_two_kinds(edges.0), of_two_kinds(edges.1))
  expect shorten(Round { before, repeat: [:knit], after }, around)
    == shorten(Round { before: before + List.filled(around, Stitch.knit) + after }, 1)
}
