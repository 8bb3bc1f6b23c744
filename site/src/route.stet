// Finds which round of the chart comes after those that a knitter has done, and what to tell her.
import ./chart { Chart, Repeats, Times }
import ./reading { follow }
import ./round { loops_made, loops_used }
import ./stitch { Stitch }
import ./writing { Style, round_text }

// `round` is an index into the chart's rounds. In the body, `turn` counts the times through it,
// from 1.
pub data Position { round: Size, turn: Int = 0 }

// Only the first round has a `cast_on`.
pub data Cue { position: Position, cast_on: Int?, words: Text, ends_with: Int }
pub type Prompt = work(Cue) | finish(left_at_top: Int)

pub fn prompt(chart: Chart, repeats: Repeats, rounds_done: Size, style: Style) -> Prompt {
  spec hat = chart.worked(repeats)
  claim match result {
    :work(cue) => rounds_done < hat.size
      and follow(cue.words) == hat[rounds_done]
      and cue.ends_with == loops_made(hat[rounds_done])
      and (cue.cast_on is none) == (rounds_done > 0)
      and (cue.cast_on else 0) == (if rounds_done == 0 { loops_used(hat[0]) } else { 0 })
      and is_reached(chart, repeats.up, cue.position, rounds_done)
    :finish(left_at_top) => rounds_done >= hat.size and left_at_top == loops_made(hat[hat.size - 1])
  }

  around = repeats.around
  position =
    next_position(chart, repeats, rounds_done) else return :finish(chart.top().makes_in(around))

  round = chart.rounds[position.round]
  :work(Cue {
    position,
    cast_on: if rounds_done == 0 { round.uses_in(around) } else { none },
    words: round_text(round, around, style),
    ends_with: round.makes_in(around),
  })
}

// Whether a knitter comes to this position after so many rounds. Two rounds may look alike, so this
// goes by their numbers.
spec fn is_reached(chart: Chart, up: Times, position: Position, rounds_done: Size) -> Bool {
  height = chart.body_end - chart.body_start
  if position.round < chart.body_start {
    return position.turn == 0 and rounds_done == position.round
  }

  if position.round < chart.body_end {
    return 1 <= position.turn <= up and rounds_done == position.round + (position.turn - 1) * height
  }

  position.round < chart.rounds.size
    and position.turn == 0
    and rounds_done == position.round + (up - 1) * height
}

// Returns none once the hat is finished.
fn next_position(chart: Chart, repeats: Repeats, rounds_done: Size) -> Position? {
  spec hat = chart.worked(repeats)
  claim (result is none) == (rounds_done >= hat.size)
  claim if result is some(position) {
    is_reached(chart, repeats.up, position, rounds_done)
      and chart.rounds[position.round].worked(repeats.around) == hat[rounds_done]
  }

  (start, height, up) = (chart.body_start, chart.body_end - chart.body_start, repeats.up)
  if rounds_done < start { return Position { round: rounds_done } }

  past_brim = rounds_done - start
  if past_brim < height * up {
    spec rounds = chart.rounds.map(round => round.worked(repeats.around))
    proof repeat_wraps(rounds[start..chart.body_end], up, past_brim)
    return Position { round: start + past_brim % height, turn: past_brim / height + 1 }
  }

  round = chart.body_end + past_brim - height * up
  if round < chart.rounds.size { Position { round } } else { none }
}

proof fn repeat_wraps(body: [[Stitch]], times: Size, at: Int) {
  require 0 <= at < body.size * times
  claim body.repeat(times)[at] == body[at % body.size]

  if at < body.size * (times - 1) { repeat_wraps(body, times - 1, at) }
}
