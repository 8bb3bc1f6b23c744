// The design that's open. Other files read it, and change it through the functions here.
import extra/undo
import widgets/toasts
import ./check
import ./commands { Action }
import ./design { Design, is_within_limits, max_rounds, max_stitches }
import ./editing { Cursor, Draft }
import ./examples
import ./wording { Style }

// Undo brings the cursor back too, so that typing can go on from there.
data Snapshot { design: Design, cursor: Cursor }

pub var design = examples.hearts()
var cursor = Cursor { round: examples.hearts().chart.body_start }
var chosen_size: Size = 2
pub var style = Style.abbreviated
var history = undo.History<Snapshot>.new(max_steps: 200)

pub live chart = @design.chart
pub live draft = Draft(@chart, @cursor)
pub live size_index = min(@chosen_size, @design.sizes.size - 1)
pub live size = @design.sizes[@size_index]
pub live fit = @design.fit(@size)
pub live flags = check.flags(@chart)
pub live is_sound = @flags.is_empty() and @fit is not none
pub live can_undo = @history.can_undo()
pub live can_redo = @history.can_redo()

pub fn choose_size(index: Size) { @chosen_size = index }

pub fn choose_style(chosen: Style) { @style = chosen }

// Makes a change as one step for Undo.
pub fn change(changed: Design) {
  if changed == @design { return }
  @history.record(Snapshot { design: @design, cursor: @cursor })
  @design = changed
}

// The chosen size stays chosen, unless it's the one that goes.
pub fn remove_size(index: Size) {
  if @design.sizes.size == 1 { return }
  var sizes = @design.sizes
  _ = sizes.remove(index)
  if index < @size_index { @chosen_size = @size_index - 1 }
  change(Design { ..@design, sizes })
}

pub fn perform(action: Action) {
  var edited = copy @draft
  commands.perform(edit edited, action)
  if not is_within_limits(edited.chart) {
    return toasts.show("A chart can have up to {max_rounds} rounds of {max_stitches} cells.")
  }

  change(Design { ..@design, chart: edited.chart })
  @cursor = edited.cursor
}

pub fn undo() {
  var now = Snapshot { design: @design, cursor: @cursor }
  if @history.undo(edit now) { restore(now) }
}

pub fn redo() {
  var now = Snapshot { design: @design, cursor: @cursor }
  if @history.redo(edit now) { restore(now) }
}

fn restore(snapshot: Snapshot) {
  @design = snapshot.design
  @cursor = snapshot.cursor
}
