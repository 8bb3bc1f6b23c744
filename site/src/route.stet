// Finds a knitter's place from how many rounds she has done, and what to tell her there.
import ./chart { Chart, Repeats, Times }
import ./reading { follow }
import ./round { loops_made, loops_used }
import ./stitch { Stitch }
import ./writing { Style, round_text }

// `round` is a position in the chart. In the body, `turn` counts the times through it, from 1.
pub data Place { round: Size, turn: Int = 0 }

// Only the first round has a `cast_on`.
pub data Cue { place: Place, cast_on: Int?, words: Text, ends_with: Int }
pub type Prompt = work(Cue) | finish(left_at_top: Int)

pub fn prompt(chart: Chart, repeats: Repeats, rounds_done: Size, style: Style) -> Prompt {
  spec hat = chart.worked(repeats)
  claim match result {
    :work(cue) => rounds_done < hat.size
      and follow(cue.words) == hat[rounds_done]
      and cue.ends_with == loops_made(hat[rounds_done])
      and (cue.cast_on is none) == (rounds_done > 0)
      and (cue.cast_on else 0) == (if rounds_done == 0 { loops_used(hat[0]) } else { 0 })
      and is_reached(chart, repeats.up, cue.place, rounds_done)
    :finish(left_at_top) => rounds_done >= hat.size and left_at_top == loops_made(hat[hat.size - 1])
  }

  around = repeats.around
  place = next_place(chart, repeats, rounds_done) else {
    proof ends_with_top(chart, repeats)
    return :finish(chart.top().makes_in(around))
  }

  round = chart.rounds[place.round]
  :work(Cue {
    place,
    cast_on: if rounds_done == 0 { round.uses_in(around) } else { none },
    words: round_text(round, around, style),
    ends_with: round.makes_in(around),
  })
}

// Whether a knitter comes to this place after so many rounds. Two rounds may look alike, so this
// goes by their numbers.
spec fn is_reached(chart: Chart, up: Times, place: Place, rounds_done: Size) -> Bool {
  height = chart.body_end - chart.body_start
  if place.round < chart.body_start { return place.turn == 0 and rounds_done == place.round }
  if place.round < chart.body_end {
    return 1 <= place.turn <= up and rounds_done == place.round + (place.turn - 1) * height
  }

  place.round < chart.rounds.size
    and place.turn == 0
    and rounds_done == place.round + (up - 1) * height
}

// Returns none once the hat is finished.
fn next_place(chart: Chart, repeats: Repeats, rounds_done: Size) -> Place? {
  spec hat = chart.worked(repeats)
  claim (result is none) == (rounds_done >= hat.size)
  claim if result is some(place) {
    is_reached(chart, repeats.up, place, rounds_done)
      and chart.rounds[place.round].worked(repeats.around) == hat[rounds_done]
  }

  (start, height, up) = (chart.body_start, chart.body_end - chart.body_start, repeats.up)
  if rounds_done < start { return Place { round: rounds_done } }

  past_brim = rounds_done - start
  if past_brim < height * up {
    spec rounds = chart.rounds.map(round => round.worked(repeats.around))
    proof repeat_wraps(rounds[start..chart.body_end], up, past_brim)
    return Place { round: start + past_brim % height, turn: past_brim / height + 1 }
  }

  round = chart.body_end + past_brim - height * up
  if round < chart.rounds.size { Place { round } } else { none }
}

proof fn repeat_wraps(body: [[Stitch]], times: Size, at: Int) {
  require 0 <= at < body.size * times
  claim body.repeat(times)[at] == body[at % body.size]

  if at < body.size * (times - 1) { repeat_wraps(body, times - 1, at) }
}

proof fn ends_with_top(chart: Chart, repeats: Repeats) {
  spec hat = chart.worked(repeats)
  claim hat[hat.size - 1] == chart.top().worked(repeats.around)
}
