// Takes a knitter through the chosen size a round at a time, and keeps her place.
import icons { Icon }
import widgets/dialog
import ./grid { ChartGrid }
import ./instructions
import ./leaflet { StyleSwitch }
import ./route { Place }
import ./sizing { Fit }
import ./studio
import ./writing { round_text }

pub view KnitAlong(fit: Fit) {
  live done = studio.rounds_done
  live place = route.next_place(studio.chart, fit.repeats.up, @done)

  <div class="along">
    <div class="guide">
      <div class="row">
        <StyleSwitch/>
        <button class="ghost small end" disabled={@done == 0} on.click={await start_over()}>
          "Start over"
        </button>
      </div>
      <progress aria-label="Rounds done" value={@done} max={fit.rounds}></progress>
      <p class="tally">"{@done} of {fit.rounds} rounds done, in size {studio.size.name}"</p>
      <div class="now" aria-live="polite">
        if @place is some(here) {
          <NextRound fit={fit} place={here}/>
        } else {
          <Finished fit={fit}/>
        }
      </div>
      <div class="stepper">
        <button disabled={@done == 0} on.click={studio.set_rounds_done(@done - 1)}>
          <Icon name={icons.arrow_left}/>"Back"
        </button>
        <button
          class="primary"
          disabled={@place is none}
          on.click={studio.set_rounds_done(@done + 1)}
        >
          <Icon name={icons.check}/>
          "Round done"
        </button>
      </div>
    </div>
    <ChartGrid chart={studio.chart} marked={@place?.round}/>
  </div>
}

fn start_over() {
  if await dialog.confirm(
    "Start this size over?",
    detail: "Your place in it will be lost.",
    accept: "Yes, start over",
  ) {
    studio.set_rounds_done(0)
  }
}

view NextRound(fit: Fit, place: Place) {
  round = studio.chart.rounds.get(place.round) else return
  section = studio.chart.section_of(place.round)

  if studio.rounds_done == 0 {
    <p class="first">{instructions.casting_on(fit.stitches)}</p>
  }
  <h2>
    "Round {place.round + 1} "
    <small>
      {section.label}
      if section == :body { ", time {place.turn} of {fit.repeats.up}" }
    </small>
  </h2>
  <p class="words">{round_text(round, fit.repeats.around, studio.style)}</p>
  <p class="muted">
    "You'll end with {instructions.stitches(round.makes().at(fit.repeats.around))}."
  </p>
}

view Finished(fit: Fit) {
  <h2>"That's the last round!"</h2>
  <p class="words">{instructions.finishing(studio.chart.top().makes().at(fit.repeats.around))}</p>
  <p class="muted">"Someone very small is going to be warmer."</p>
}
