// Builds charts that add up from generated ideas, since a random chart hardly ever does.
import ./chart { Chart }
import ./count { Count }
import ./round { Round }
import ./stitch { Stitch }

pub type Few = Size where 1 <= it <= 4
pub type FewOrNone = Size where it <= 4

// Each round that's wanted is worked a few times. The first may shape the hat, as any other may.
pub data Idea { rounds: List<(Round, Few)>, first: Round, edges: Few, width: Few, body_at: u8 }

pub fn Idea.chart(self, max_kinds: Size = 6) -> Chart {
  cast_on = Count { per_repeat: 2 * @width, extra: @edges - 1 }
  var rounds: List<Round> = [fitted_round(@first, cast_on)]
  for (wanted, copies) in @rounds.first_items(max_kinds) {
    for _ in 0..copies {
      rounds.push(fitted_round(wanted, rounds[rounds.size - 1].makes()))
    }
  }

  // The body is the longest band from `start` that can follow itself.
  start = @body_at % rounds.size
  last = rounds[start..].find_last_where(round => round.makes() == rounds[start].uses()) else -1
  Chart { rounds, body_start: start, body_end: start + last + 1 }
}

fn fitted_round(wanted: Round, given: Count) -> Round {
  before = min(wanted.before.size, given.extra)
  Round {
    before: fitted(wanted.before.first_items(2), before),
    repeat: fitted(wanted.repeat.first_items(8), given.per_repeat),
    after: fitted(wanted.after.first_items(8), given.extra - before),
  }
}

// Takes the wanted stitches that fit on `given` loops, and knits any loops that are left.
fn fitted(wanted: [Stitch], given: Int) -> List<Stitch> {
  var row = List<Stitch>(), left = given
  for stitch in wanted {
    if stitch.uses > left { continue }
    row.push(stitch)
    left -= stitch.uses
  }

  row + List.filled(left, Stitch.knit)
}

// Every stitch of every round, worked out the long way.
pub fn knitted(chart: Chart, around: Size, up: Size) -> List<List<Stitch>> {
  (rounds, start, end) = (chart.rounds, chart.body_start, chart.body_end)
  in_order = rounds[..start] + rounds[start..end].repeat(up) + rounds[end..]
  in_order.map(round => round.before + round.repeat.repeat(around) + round.after)
}
