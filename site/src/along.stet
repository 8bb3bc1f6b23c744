// Takes a knitter through the chosen size a round at a time, and keeps her place.
import icons { Icon }
import widgets/dialog
import widgets/toasts
import ./grid { ChartGrid }
import ./instructions
import ./leaflet { StyleSwitch }
import ./project { Bookmark }
import ./prose
import ./route { Cue }
import ./sizing { Fit }
import ./studio

pub view KnitAlong(fit: Fit) {
  live done = studio.rounds_done
  live prompt = route.prompt(studio.chart, fit.repeats, @done, studio.style)
  live has_changed_rounds = studio.project.has_changed_rounds(studio.size_index, fit.repeats)

  <div class="along">
    <div class="guide">
      <div class="row">
        <StyleSwitch/>
        <button class="ghost small end" disabled={@done == 0} on.click={await start_over()}>
          "Start over"
        </button>
      </div>
      <progress aria-label="Rounds done" value={@done} max={fit.rounds}></progress>
      <p class="tally">"{@done} of {fit.rounds} rounds done, in size {studio.size.name}"</p>
      <div class="now" aria-live="polite">
        if @has_changed_rounds { <ChangedRounds/> }
        match @prompt {
          :work(cue) => <NextRound cue={cue} body_times={fit.repeats.up}/>
          :finish(left_at_top) => <Finished left_at_top={left_at_top}/>
        }
      </div>
      <div class="stepper">
        <button disabled={@done == 0} on.click={studio.take_back_round()}>
          <Icon name={icons.arrow_left}/>"Back"
        </button>
        <button class="primary" disabled={@prompt is :finish(_)} on.click={studio.finish_round()}>
          <Icon name={icons.check}/>
          "Round done"
        </button>
      </div>
      if studio.project.earlier_place(studio.size_index, fit.repeats) is some(mark) {
        <EarlierPlace mark={mark}/>
      }
    </div>
    <ChartGrid
      chart={studio.chart}
      marked={if @prompt is :work(cue) { cue.position.round } else { none }}
    />
  </div>
}

fn start_over() {
  asked_about = copy studio.work_in_hand
  is_wanted = await dialog.confirm(
    "Start this size over?",
    detail: "Your place in it will be lost.",
    accept: "Yes, start over",
  )

  if not is_wanted { return }
  if studio.work_in_hand == asked_about {
    studio.start_over()
  } else {
    toasts.show("Another tab has changed the hat or its size, so nothing was started over.")
  }
}

view ChangedRounds() {
  <p class="alert warning">
    "Rounds that you've already knitted have changed, so check your work against the pattern before "
    "you go on."
  </p>
}

view EarlierPlace(mark: Bookmark) {
  <p class="alert warning earlier">
    "You had done {mark.rounds_done.with_noun("round", "rounds")} of this size, with "
    "{mark.repeats.around.with_noun("repeat", "repeats")} and the body worked "
    "{mark.repeats.up.with_noun("time", "times")}. The chart or the measurements have changed since, "
    "so check your work against the pattern before you go on."
  </p>
}

view NextRound(cue: Cue, body_times: Size) {
  section = studio.chart.section_of(cue.position.round)

  if cue.cast_on is some(count) {
    <p class="first">{prose.text(instructions.casting_on([count]))}</p>
  }
  <h2>
    "Round {cue.position.round + 1} "
    <small>
      {section.label}
      if section == :body { ", time {cue.position.turn} of {body_times}" }
    </small>
  </h2>
  <p class="words">{cue.words}</p>
  <p class="muted">"You'll end with {prose.text(instructions.stitches([cue.ends_with]))}."</p>
}

view Finished(left_at_top: Int) {
  <h2>"That's the last round!"</h2>
  <p class="words">{prose.text(instructions.finishing([left_at_top]))}</p>
  <p class="muted">"Someone very small is going to be warmer."</p>
}
