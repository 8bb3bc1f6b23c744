// Finds a knitter's place in the chart from how many rounds she has done.
import ./chart { Chart, Times }
import ./round { Round }

// `round` is a position in the chart. In the body, `turn` counts the times through it, from 1.
pub data Place { round: Size, turn: Int = 0 }

// Returns none once the hat is finished.
pub fn next_place(chart: Chart, up: Times, rounds_done: Size) -> Place? {
  claim (result is none) == (rounds_done >= chart.in_order(up).size)
  claim if result is some(place) { chart.rounds[place.round] == chart.in_order(up)[rounds_done] }

  (start, height) = (chart.body_start, chart.body_end - chart.body_start)
  if rounds_done < start { return Place { round: rounds_done } }

  past_brim = rounds_done - start
  if past_brim < height * up {
    proof repeat_wraps(chart.rounds[start..chart.body_end], up, past_brim)
    return Place { round: start + past_brim % height, turn: past_brim / height + 1 }
  }

  round = chart.body_end + past_brim - height * up
  if round < chart.rounds.size { Place { round } } else { none }
}

proof fn repeat_wraps(body: [Round], times: Size, at: Int) {
  require 0 <= at < body.size * times
  claim body.repeat(times)[at] == body[at % body.size]

  if at < body.size * (times - 1) { repeat_wraps(body, times - 1, at) }
}
