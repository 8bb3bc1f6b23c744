// Shortens one round, as in "k1, [k2, (yo, ssk) twice] 8 times, k1".
import ./round { Round }
import ./runs { Group, Run, expand_groups, expand_runs, find_groups, find_runs, smallest_group }
import ./stitch { Stitch }

// Runs of stitches, which are written in parentheses if they're worked more than once.
pub type Phrase = Group<Run<Stitch>>

// `repeat` is written in square brackets, and is empty if the round doesn't need them.
pub data Wording {
  before: List<Phrase>,
  repeat: List<Phrase> = [],
  times: Size = 1,
  after: List<Phrase> = [],
}

pub spec fn expand(phrases: [Phrase]) -> [Stitch] { expand_runs(expand_groups(phrases)) }

// The stitches that a knitter works by following the wording.
pub spec fn Wording.expanded(self) -> [Stitch] {
  expand(@before) + expand(@repeat).repeat(@times) + expand(@after)
}

// A wording for each size, and they differ only in their figures. They're the sizes' own if those
// do.
pub fn shorten_alike(round: Round, arounds: [Size]) -> List<Wording> {
  claim result.size == arounds.size and are_alike(result)
  claim every size, around in arounds { result[size].expanded() == round.worked(around) }

  own = arounds.map(around => shorten(round, around))
  if are_alike(own) { own } else { arounds.map(around => shorten_apart(round, around)) }
}

pub fn are_alike(wordings: [Wording]) -> Bool {
  wordings.all(wording => {
    are_like_phrases(wording.before, wordings[0].before)
      and are_like_phrases(wording.repeat, wordings[0].repeat)
      and are_like_phrases(wording.after, wordings[0].after)
  })
}

pub fn are_like_phrases(ours: [Phrase], theirs: [Phrase]) -> Bool {
  ours.size == theirs.size
    and every at, phrase in ours { are_like_runs(phrase.items, theirs[at].items) }
}

pub fn are_like_runs(ours: [Run<Stitch>], theirs: [Run<Stitch>]) -> Bool {
  ours.size == theirs.size and every at, run in ours { run.item == theirs[at].item }
}

pub fn shorten(round: Round, around: Size) -> Wording {
  claim result.expanded() == round.worked(around)

  // It's "k64", and not "[k1] 64 times".
  if long_run(round, around) is some((before, run, after)) {
    return Wording { before: find_groups(find_runs(before) + [run] + find_runs(after)) }
  }

  apart = shorten_apart(round, around)
  if apart.repeat.is_empty() or apart.times <= 1 {
    Wording { before: phrases(round.stitches(around)) }
  } else {
    apart
  }
}

// Keeps the repeat out of its edges' phrases, so that only one figure depends on the size.
fn shorten_apart(round: Round, around: Size) -> Wording {
  claim result.expanded() == round.worked(around)

  if long_run(round, around) is some((before, run, after)) {
    return Wording { before: phrases(before) + [Group { items: [run], times: 1 }] + phrases(after) }
  }

  unit = smallest_group(round.repeat)
  proof repeats_multiply(unit.items, unit.times, around)
  Wording {
    before: phrases(round.before),
    repeat: phrases(unit.items),
    times: unit.times * around,
    after: phrases(round.after),
  }
}

// A repeat that's all one stitch makes one run, with any of that stitch on either side of it.
// Returns what's before that run, the run, and what's after it.
fn long_run(round: Round, around: Size) -> ([Stitch], Run<Stitch>, [Stitch])? {
  claim if result is some((before, run, after)) {
    before + [run.item].repeat(run.count) + after == round.worked(around)
  }

  item = try round.repeat.first()
  if round.repeat.any(stitch => stitch != item) { return none }

  start = (round.before.find_last_where(stitch => stitch != item) else -1) + 1
  end = round.after.find_where(stitch => stitch != item) else round.after.size
  count = round.before.size - start + round.repeat.size * around + end
  (round.before[..start], Run { item, count }, round.after[end..])
}

proof fn repeats_multiply(stitches: [Stitch], inner: Size, outer: Size) {
  claim stitches.repeat(inner).repeat(outer) == stitches.repeat(inner * outer)

  if outer > 0 {
    repeats_multiply(stitches, inner, outer - 1)
    repeats_add(stitches, inner * (outer - 1), inner)
  }
}

proof fn repeats_add(stitches: [Stitch], first: Int, second: Int) {
  require first >= 0 and second >= 0
  claim stitches.repeat(first) + stitches.repeat(second) == stitches.repeat(first + second)

  if second > 0 { repeats_add(stitches, first, second - 1) }
}

fn phrases(stitches: [Stitch]) -> List<Phrase> {
  claim expand(result) == stitches

  find_groups(find_runs(stitches))
}
