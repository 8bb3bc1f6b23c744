// The instructions for a whole hat, in one size or several. A list of figures or of wordings has
// one for each size.
import ./chart { Chart, Repeats }
import ./check { fits_together, flags, unflagged_charts_knit_up }
import ./round { Round, loops_made, loops_used }
import ./runs { expand_runs, find_runs }
import ./stitch { Stitch }
import ./wording { Wording, are_alike, shorten_alike }

// `rounds` rounds in a row that are all worked alike. Each `uses` and `makes` so many stitches.
pub type Batch {
  pub readonly wordings: List<Wording>,
  pub readonly rounds: Size,
  pub readonly uses: List<Int>,
  pub readonly makes: List<Int>,
}
  claim @rounds >= 1 and are_alike(@wordings)
  claim @wordings.size >= 1 and @uses.size == @makes.size == @wordings.size
  claim every size, wording in @wordings {
    @uses[size] == loops_used(wording.expanded()) and @makes[size] == loops_made(wording.expanded())
  }

pub data Pattern {
  cast_on: List<Int>,
  brim: List<Batch>,
  body: List<Batch>,
  body_times: List<Size>,
  crown: List<Batch>,
  left_at_top: List<Int>,
}

// The batch's round in each size.
pub spec fn Batch.expanded(self) -> [[Stitch]] { @wordings.map(wording => wording.expanded()) }

pub spec fn expand(batches: [Batch], size: Int) -> [[Stitch]] {
  batches.flat_map(batch => [batch.wordings[size].expanded()].repeat(batch.rounds))
}

// The rounds that a knitter works by following the pattern in one of its sizes.
pub spec fn Pattern.expanded(self, size: Int) -> [[Stitch]] {
  expand(@brim, size) + expand(@body, size).repeat(@body_times[size]) + expand(@crown, size)
}

// Returns none for a chart that has a flag, since nobody could knit it.
pub fn write(chart: Chart, sizes: [Repeats]) -> Pattern? {
  require sizes.size >= 1
  claim (result is none) == not flags(chart).is_empty()
  claim if result is some(pattern) {
    every size, repeats in sizes { pattern.expanded(size) == chart.worked(repeats) }
  }

  claim if result is some(pattern) {
    every size in 0..sizes.size { fits_together(pattern.expanded(size)) }
  }

  claim if result is some(pattern) {
    (first, last) = (chart.rounds[0], chart.rounds[chart.rounds.size - 1])
    pattern.cast_on == sizes.map(repeats => loops_used(first.worked(repeats.around)))
      and pattern.left_at_top == sizes.map(repeats => loops_made(last.worked(repeats.around)))
      and pattern.body_times == sizes.map(repeats => repeats.up)
  }

  // Each section has the chart's own rounds, so they can be given the chart's numbers.
  claim if result is some(pattern) {
    every size, repeats in sizes {
      charted = chart.rounds.map(round => round.worked(repeats.around))
      expand(pattern.brim, size) == charted[..chart.body_start]
        and expand(pattern.body, size) == charted[chart.body_start..chart.body_end]
        and expand(pattern.crown, size) == charted[chart.body_end..]
    }
  }

  if not flags(chart).is_empty() { return none }

  rounds = chart.rounds
  arounds: List<Size> = sizes.map(repeats => repeats.around)
  prove every repeats in sizes { fits_together(chart.worked(repeats)) } by {
    unflagged_charts_knit_up(chart, repeats)
  }

  Pattern {
    cast_on: arounds.map(around => rounds[0].uses_in(around)),
    brim: batches(rounds[..chart.body_start], arounds),
    body: batches(rounds[chart.body_start..chart.body_end], arounds),
    body_times: sizes.map(repeats => repeats.up),
    crown: batches(rounds[chart.body_end..], arounds),
    left_at_top: arounds.map(around => chart.top().makes_in(around)),
  }
}

fn batches(rounds: [Round], arounds: [Size]) -> List<Batch> {
  require arounds.size >= 1
  claim every batch in result { batch.wordings.size == arounds.size }
  claim every size, around in arounds {
    expand(result, size) == rounds.map(round => round.worked(around))
  }

  runs = find_runs(rounds)
  var found = List<Batch>()
  for at, run in runs {
    invariant every size, around in arounds {
      expand(found, size) == expand_runs(runs[..at]).map(round => round.worked(around))
    }

    uses = arounds.map(around => run.item.uses_in(around))
    makes = arounds.map(around => run.item.makes_in(around))
    found.push(Batch { wordings: shorten_alike(run.item, arounds), rounds: run.count, uses, makes })
  }

  found
}
