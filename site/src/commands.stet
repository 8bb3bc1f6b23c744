// The things that can be done in the chart, and their keys.
import widgets/shortcuts { Command }
import ./chart { Section }
import ./design
import ./editing { Draft }
import ./round { Round }
import ./stitch { Stitch }

pub type Action =
  | type_in(Stitch)
  | go_to(round: Int, cell: Int)
  | move(rounds: Int, cells: Int)
  | insert_cell
  | delete_cell
  | backspace
  | start_repeat
  | close_repeat
  | end_repeat
  | mark_every_round
  | add_round
  | copy_round
  | remove_round
  | set_section(Section)
  | fill_round(Int)
  | add_crown

pub fn perform(edit draft: Draft, action: Action) {
  match action {
    :type_in(stitch) => draft.type_in(stitch)
    :go_to(round, cell) => draft.move_to(round, cell)
    :move(rounds, cells) => draft.move_to(draft.cursor.round + rounds, draft.cursor.cell + cells)
    :insert_cell => draft.insert_cell()
    :delete_cell => draft.delete_cell()
    :backspace => draft.backspace()
    :start_repeat => draft.start_repeat()
    :close_repeat => draft.close_repeat()
    :end_repeat => draft.end_repeat()
    :mark_every_round => draft.mark_every_round()
    :add_round => draft.add_round(Round {})
    :copy_round => draft.add_round(copy draft.round())
    :remove_round => draft.remove_round()
    :set_section(section) => draft.set_section(section)
    :fill_round(round) => draft.fill_round(round)
    :add_crown => draft.add_crown()
  }
}

pub fn stitch_keys() -> List<Command<Action>> {
  Stitch.all.map(stitch => Command {
    id: Action.type_in(stitch),
    label: stitch.words,
    keys: stitch.symbol,
  })
}

// A round is read from right to left, so the left arrow goes on to its next stitch.
pub const editing_keys: List<Command<Action>> = [
  Command { id: :start_repeat, label: "Start the repeat", keys: "[" },
  Command { id: :close_repeat, label: "Close the repeat", keys: "]" },
  Command { id: :add_round, label: "Add a round above", keys: "enter" },
  Command { id: :copy_round, label: "Copy this round", keys: "d" },
  Command { id: :insert_cell, label: "Insert a cell", keys: "i" },
  Command { id: :delete_cell, label: "Delete this cell", keys: "delete" },
  Command { id: :backspace, label: "Delete the cell before, or an empty round", keys: "backspace" },
  Command { id: :move(0, 1), label: "Next stitch", keys: "left" },
  Command { id: :move(0, -1), label: "Previous stitch", keys: "right" },
  Command { id: :move(1, 0), label: "Next round", keys: "up" },
  Command { id: :move(-1, 0), label: "Previous round", keys: "down" },
  Command { id: :move(0, -design.max_stitches), label: "Start of the round", keys: "home" },
  Command { id: :move(0, design.max_stitches), label: "End of the round", keys: "end" },
]
