// Shows what the check found: a note beside each round, and the details under the chart.
import icons { Icon }
import ./check { Flag }
import ./commands { Action }
import ./explain
import ./studio
import ./writing { round_text }

pub view Verdict() {
  live rounds = Set.of(studio.flags.map(flag => flag.round)).size

  <p class="verdict" class.bad={not studio.is_sound} role="status">
    <Icon name={if studio.is_sound { icons.circle_check } else { icons.triangle_alert }}/>
    if studio.is_sound {
      "Every round adds up"
    } else if studio.fit is none {
      "Nothing to cast on"
    } else {
      "{@rounds.with_noun("round", "rounds")} to mend"
    }
  </p>
}

// A round's flag, or else its stitch count and its words, in the size that's chosen.
pub view RoundNote(at: Size) {
  round = studio.chart.rounds.get(at) else return
  repeats = studio.fit?.repeats else return

  if studio.flags.first_where(flag => flag.round == at) is some(flag) {
    <p class="round-note flagged" data-round={at + 1}>
      <strong>{explain.in_size(flag, repeats)}</strong>
      " "
      <span class="words">
        if flag.is_body_repeat() { "after round {flag.follows + 1}: " }
        "uses {explain.cause(flag.surplus)}"
      </span>
    </p>
  } else {
    <p class="round-note" data-round={at + 1}>
      <span class="count">"{round.makes_in(repeats.around)} sts"</span>
      " "
      <span class="words">{round_text(round, repeats.around, :abbreviated)}</span>
    </p>
  }
}

pub view Findings(on.act: Action) {
  if studio.fit is none {
    <p class="finding">
      "Round 1 needs a stitch in its repeat, such as a knit, to have any to cast on."
    </p>
  }
  for flag in studio.flags key (flag.round, flag.follows) {
    <Finding flag={flag} on.act={on.act(value)}/>
  }
}

view Finding(flag: Flag, on.act: Action) {
  live is_short = flag.surplus.per_repeat <= 0 and flag.surplus.extra <= 0

  <div class="finding">
    <p>{explain.comparison(studio.chart, flag)}</p>
    <ul aria-label="The difference in each size">
      for index, size in studio.design.sizes key index {
        repeats = studio.design.fit(size)?.repeats else continue
        <li>"{size.name}: " <b>{explain.in_size(flag, repeats)}</b></li>
      }
    </ul>
    <div class="row">
      <button class="small" on.click={on.act(:go_to(flag.round, 0))}>
        "Go to round {flag.round + 1}"
      </button>
      if @is_short and not flag.is_body_repeat() {
        <button class="small" on.click={on.act(:fill_round(flag.round))}>
          "Fill round {flag.round + 1} with knits"
        </button>
      }
    </div>
  </div>
}
