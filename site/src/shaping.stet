// Rounds that the page works out for the designer.
import ./count { Count }
import ./round { Round }
import ./stitch { Stitch, used_by }

// Adds knit stitches to a round that doesn't use all that it's given.
pub fn filled(round: Round, given: Count) -> Round {
  spec is_short = round.uses().per_repeat <= given.per_repeat and round.uses().extra <= given.extra
  claim if is_short { result.uses() == given }
  claim result.before == round.before
    and result.repeat.starts_with(round.repeat)
    and result.after.starts_with(round.after)

  missing = given.minus(round.uses())
  Round {
    ..round,
    repeat: round.repeat + knits(max(0, missing.per_repeat)),
    after: round.after + knits(max(0, missing.extra)),
  }
}

// Takes each repeat down to one stitch. It decreases on every other round until half are gone, and
// then on every round, which rounds off the top.
pub fn crown(given: Count) -> List<Round> {
  require given.extra >= 0

  var rounds = List<Round>()
  edge = knits(given.extra)
  for width in reverse 2..=given.per_repeat {
    rounds.push(Round { repeat: knits(width - 2) + [Stitch.k2tog], after: edge })
    if 2 * (width - 1) > given.per_repeat {
      rounds.push(Round { repeat: knits(width - 1), after: edge })
    }
  }

  rounds
}

fn knits(count: Size) -> List<Stitch> {
  claim used_by(result) == count

  List.filled(count, Stitch.knit)
}
