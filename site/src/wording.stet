// Shortens one round of one size, as in "k1, [k2, (yo, ssk) twice] 8 times, k1".
import ./round { Round }
import ./runs { Group, Run, expand_groups, expand_runs, find_groups, find_runs, smallest_group }
import ./stitch { Stitch }

// Runs of stitches, which are written in parentheses if they're worked more than once.
pub type Phrase = Group<Run<Stitch>>

// `repeat` is written in square brackets, and is empty if the round doesn't need them.
pub data Wording {
  before: List<Phrase>,
  repeat: List<Phrase> = [],
  times: Size = 1,
  after: List<Phrase> = [],
}

pub spec fn expand(phrases: [Phrase]) -> [Stitch] { expand_runs(expand_groups(phrases)) }

// The stitches that a knitter works by following the wording.
pub spec fn Wording.expanded(self) -> [Stitch] {
  expand(@before) + expand(@repeat).repeat(@times) + expand(@after)
}

pub fn shorten(round: Round, around: Size) -> Wording {
  claim result.expanded() == round.worked(around)

  unit = smallest_group(round.repeat)
  times = unit.times * around

  // It's "k64", and not "[k1] 64 times".
  if unit.items.size <= 1 or times <= 1 {
    return Wording { before: phrases(round.before + round.repeat.repeat(around) + round.after) }
  }

  proof repeats_multiply(unit.items, unit.times, around)
  Wording {
    before: phrases(round.before),
    repeat: phrases(unit.items),
    times,
    after: phrases(round.after),
  }
}

proof fn repeats_multiply(stitches: [Stitch], inner: Size, outer: Size) {
  claim stitches.repeat(inner).repeat(outer) == stitches.repeat(inner * outer)

  if outer > 0 {
    repeats_multiply(stitches, inner, outer - 1)
    repeats_add(stitches, inner * (outer - 1), inner)
  }
}

proof fn repeats_add(stitches: [Stitch], first: Int, second: Int) {
  require first >= 0 and second >= 0
  claim stitches.repeat(first) + stitches.repeat(second) == stitches.repeat(first + second)

  if second > 0 { repeats_add(stitches, first, second - 1) }
}

fn phrases(stitches: [Stitch]) -> List<Phrase> {
  claim expand(result) == stitches

  find_groups(find_runs(stitches))
}
