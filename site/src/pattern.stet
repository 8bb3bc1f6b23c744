// The instructions for a whole hat in one size.
import ./chart { Chart, Repeats }
import ./check { fits_together, flags, unflagged_charts_knit_up }
import ./round { Round, counts_are_exact, loops_made, loops_used }
import ./runs { expand_runs, find_runs }
import ./stitch { Stitch }
import ./wording { Wording, shorten }

// `rounds` rounds in a row that are all worked alike. Each `uses` and `makes` so many stitches.
pub type Step {
  pub readonly wording: Wording,
  pub readonly rounds: Size,
  pub readonly uses: Int,
  pub readonly makes: Int,
}
  claim @rounds >= 1
  claim @uses == loops_used(@wording.expanded()) and @makes == loops_made(@wording.expanded())

pub data Pattern {
  cast_on: Int,
  brim: List<Step>,
  body: List<Step>,
  body_times: Size,
  crown: List<Step>,
  left_at_top: Int,
}

pub spec fn expand(steps: [Step]) -> [[Stitch]] {
  steps.flat_map(step => [step.wording.expanded()].repeat(step.rounds))
}

// The rounds that a knitter works by following the pattern.
pub spec fn Pattern.expanded(self) -> [[Stitch]] {
  expand(@brim) + expand(@body).repeat(@body_times) + expand(@crown)
}

// Returns none for a chart that has a flag, since nobody could knit it.
pub fn write(chart: Chart, repeats: Repeats) -> Pattern? {
  claim (result is none) == not flags(chart).is_empty()
  claim if result is some(pattern) { pattern.expanded() == chart.worked(repeats) }
  claim if result is some(pattern) { fits_together(pattern.expanded()) }
  claim if result is some(pattern) {
    pattern.cast_on == loops_used(chart.rounds[0].worked(repeats.around))
      and pattern.left_at_top
        == loops_made(chart.rounds[chart.rounds.size - 1].worked(repeats.around))
  }

  // Each section has the chart's own rounds, so they can be given the chart's numbers.
  claim if result is some(pattern) {
    charted = chart.rounds.map(round => round.worked(repeats.around))
    expand(pattern.brim) == charted[..chart.body_start]
      and expand(pattern.body) == charted[chart.body_start..chart.body_end]
      and expand(pattern.crown) == charted[chart.body_end..]
      and pattern.body_times == repeats.up
  }

  if not flags(chart).is_empty() { return none }

  (rounds, around) = (chart.rounds, repeats.around)
  proof unflagged_charts_knit_up(chart, repeats)
  proof counts_are_exact(rounds[0], around)
  proof counts_are_exact(rounds[rounds.size - 1], around)
  Pattern {
    cast_on: rounds[0].uses().at(around),
    brim: steps(rounds[..chart.body_start], around),
    body: steps(rounds[chart.body_start..chart.body_end], around),
    body_times: repeats.up,
    crown: steps(rounds[chart.body_end..], around),
    left_at_top: rounds[rounds.size - 1].makes().at(around),
  }
}

fn steps(rounds: [Round], around: Size) -> List<Step> {
  claim expand(result) == rounds.map(round => round.worked(around))

  runs = find_runs(rounds)
  var found = List<Step>()
  for at, run in runs {
    invariant expand(found) == expand_runs(runs[..at]).map(round => round.worked(around))

    proof counts_are_exact(run.item, around)
    (uses, makes) = (run.item.uses().at(around), run.item.makes().at(around))
    found.push(Step { wording: shorten(run.item, around), rounds: run.count, uses, makes })
  }

  found
}
