import ./check
import ./round { Round }
import ./samples { Few }
import ./stitch { made_by, used_by }

test "a size is told of just the differences that knitting it would meet" (
  brim: List<Round>,
  body: List<Round>,
  top: Round,
  around: Few,
  up: Few,
) {
  chart = Chart {
    rounds: brim + body + [top],
    body_start: brim.size,
    body_end: brim.size + body.size,
  }

  hat = samples.knitted(chart, around, up)
  var met = Set<Text>()
  for at in 1..hat.size {
    surplus = used_by(hat[at]) - made_by(hat[at - 1])
    if surplus > 0 { met.add("{surplus} too many") }
    if surplus < 0 { met.add("{-surplus} too few") }
  }

  told = check.flags(chart).map(flag => in_size(flag, Repeats { around, up }))
  expect Set.of(told.filter(words => words.contains(" too "))) == met
}
