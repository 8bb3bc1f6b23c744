import ./chart { Chart }
import ./editing { Cursor }

// These are the buttons that have no key. The rest are pressed by their keys.
const buttons: List<Action> = [
  :end_repeat, :mark_every_round, :remove_round, :add_crown, :fill_round(1), :fill_round(3),
  :set_section(:brim), :set_section(:body), :set_section(:crown),
]

test "no run of keys and buttons panics, and marking or moving never changes a stitch" (
  presses: List<u8>,
) {
  actions = (stitch_keys() + editing_keys).map(command => command.id) + buttons
  var draft = Draft(Chart.of(brim: "p[kp]", body: "[kk]p", crown: "[/]k"), Cursor {})
  for press in presses {
    action = actions[press % actions.size]
    before = draft.chart.rounds.map(round => round.cells())
    perform(edit draft, action)
    if action is :move(..) | :start_repeat | :close_repeat | :end_repeat | :mark_every_round {
      expect draft.chart.rounds.map(round => round.cells()) == before
    }
  }
}
