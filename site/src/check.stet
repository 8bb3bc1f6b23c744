// Checks that each round uses exactly the stitches that the round before it made.
import ./chart { Chart, Repeats }
import ./count { Count }
import ./round { Round, counts_are_exact, loops_made, loops_used }
import ./stitch { Stitch }

// `round` doesn't fit on the round that it `follows`. Both are positions in the chart. `surplus` is
// how many more stitches it uses than it's given, so it's negative if some are left over.
pub data Flag { round: Size, follows: Size, surplus: Count }

// Whether this is about the body's first round following its last, when the body is worked again.
pub fn Flag.is_body_repeat(self) -> Bool { @follows >= @round }

// Whether a knitter could go straight from one of these rounds to the other, in some size.
spec fn can_follow(chart: Chart, follows: Int, round: Int) -> Bool {
  is_next = 1 <= round < chart.rounds.size and follows == round - 1
  is_next or (round == chart.body_start and follows == chart.body_end - 1 and follows >= round)
}

spec fn counted_surplus(below: Round, above: Round, around: Size) -> Int {
  loops_used(above.worked(around)) - loops_made(below.worked(around))
}

fn surplus(below: Round, above: Round) -> Count { above.uses().minus(below.makes()) }

pub fn flags(chart: Chart) -> List<Flag> {
  claim every flag in result {
    can_follow(chart, flag.follows, flag.round)
      and flag.surplus == surplus(chart.rounds[flag.follows], chart.rounds[flag.round])
      and not flag.surplus.is_zero()
  }

  claim every follows in 0..chart.rounds.size {
    every round in 0..chart.rounds.size {
      if can_follow(chart, follows, round) {
        surplus(chart.rounds[follows], chart.rounds[round]).is_zero()
          or result.any(flag => flag.round == round and flag.follows == follows)
      }
    }
  }

  var found = List<Flag>()
  for round in 1..chart.rounds.size { flag_if_uneven(edit found, chart, round - 1, round) }
  if chart.has_body() {
    flag_if_uneven(edit found, chart, chart.body_end - 1, chart.body_start)
  }

  found
}

fn flag_if_uneven(edit found: List<Flag>, chart: Chart, follows: Size, round: Size) {
  difference = surplus(chart.rounds[follows], chart.rounds[round])
  if not difference.is_zero() { found.push(Flag { round, follows, surplus: difference }) }
}

proof fn surplus_is_exact(below: Round, above: Round, around: Size) {
  about counted_surplus(below, above, around)
  claim counted_surplus(below, above, around) == surplus(below, above).at(around)

  counts_are_exact(below, around)
  counts_are_exact(above, around)
}

// The difference that a flag gives is exact in every size. No flag is a false alarm, since a size
// with one repeat or with two would really come out wrong.
pub proof fn flags_are_exact(chart: Chart, flag: Flag, around: Size) {
  require flags(chart).has(flag)

  spec below = chart.rounds[flag.follows]
  spec above = chart.rounds[flag.round]
  claim flag.surplus.at(around) == counted_surplus(below, above, around)
  claim counted_surplus(below, above, 1) != 0 or counted_surplus(below, above, 2) != 0
  claim flag.is_body_repeat() == (flag.follows != flag.round - 1)
}

spec fn fits_on(below: [Stitch], above: [Stitch]) -> Bool { loops_used(above) == loops_made(below) }

pub spec fn fits_together(rounds: [[Stitch]]) -> Bool {
  every at in 1..rounds.size { fits_on(rounds[at - 1], rounds[at]) }
}

// With no flags, a knitter never runs out of stitches or has some left over, in any size.
pub proof fn unflagged_charts_knit_up(chart: Chart, repeats: Repeats) {
  require flags(chart).is_empty()
  claim fits_together(chart.worked(repeats))

  rounds = chart.rounds.map(round => round.worked(repeats.around))
  (start, end) = (chart.body_start, chart.body_end)
  prove every at in 1..rounds.size { fits_on(rounds[at - 1], rounds[at]) } by {
    surplus_is_exact(chart.rounds[at - 1], chart.rounds[at], repeats.around)
  }

  if start < end {
    surplus_is_exact(chart.rounds[end - 1], chart.rounds[start], repeats.around)
  }

  repeats_fit(rounds[start..end], repeats.up)
}

proof fn repeats_fit(body: [[Stitch]], times: Size) {
  require times >= 1 and fits_together(body)
  require body.size == 0 or fits_on(body[body.size - 1], body[0])

  spec all = body.repeat(times)
  claim fits_together(all)
  claim if body.size == 0 {
    all.size == 0
  } else {
    all.size > 0 and all[0] == body[0] and all[all.size - 1] == body[body.size - 1]
  }

  if times > 1 { repeats_fit(body, times - 1) }
}
