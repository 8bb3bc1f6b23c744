// The hat that's open in this tab, with its cursor and its Undo. Other files read it, and change it
// through the functions here.
import extra/undo
import widgets/toasts
import ./check
import ./commands { Action }
import ./design { Coverage, Design, is_within_limits, max_rounds, max_stitches }
import ./editing { Cursor, Draft }
import ./project { Project }
import ./saving { saved_hats }
import ./sizing { HeadSize }
import ./writing { Style }

// Undo brings the cursor back too, so that typing can go on from there.
data Snapshot { project: Project, cursor: Cursor }

var history = undo.History<Snapshot>.new(max_steps: 200)

live hats = saved_hats(on.outside_change: end_stale_history())

// The hat as this tab last opened or saved it. Each tab has its own hat open, in its own size.
// There's none until the page is ready, since a crash's work may change which was last opened.
var held: Project? = none
var cursor = Cursor {}

pub live is_ready = @held is not none
pub live unreadable = @hats.unreadable
pub live projects = @hats.shelf.projects
pub live style = @hats.shelf.style
pub live coverage = @hats.shelf.coverage

pub live project = if @held is some(held) {
  @hats.shelf.find(held.id).with_choice_of(held)
} else {
  @hats.shelf.find(@hats.shelf.last_opened)
}

pub live design = @project.design
pub live chart = @design.chart
pub live draft = Draft(@chart, @cursor)
pub live size_index = @project.size_index()
pub live size = @design.sizes[@size_index]
pub live pattern_sizes = @design.covered(@coverage, @size_index)
pub live fit = @design.fit(@size)
pub live flags = check.flags(@chart)
pub live is_sound = @flags.is_empty() and @fit is not none

pub live rounds_done: Size = if @fit is some(hat) {
  min(@project.rounds_done(@size_index, hat.repeats), hat.rounds)
} else {
  0
}

// Tells apart the places that a knitter can have, in all of her hats.
pub live work_in_hand = (@project.id, @project.size_id(@size_index), @fit?.repeats)

pub live can_undo = @history.can_undo()
pub live can_redo = @history.can_redo()

task get_ready {
  await saving.wait_at_start()
  take_up(@project.id)
}

// A hat that's already open stays in this tab's size, and keeps its Undo.
fn take_up(id: Int) {
  if id != @held?.id {
    @history.clear()
    @held = @hats.shelf.find(id)
  }

  @cursor = Cursor { round: @chart.body_start }
}

pub fn open(id: Int) {
  @hats.change(shelf => shelf.last_opened = id)
  take_up(id)
}

pub fn add(added: Design) { open(@hats.change(shelf => shelf.add(added))) }

// Opens a link's hat, and returns whether it's kept.
pub fn receive(sent: Design) -> Bool {
  // The page may have given up waiting for a crash's work, which would replace a hat added now.
  await saving.wait_for_disk()
  open(@hats.change(shelf => shelf.receive(sent)))

  // She'll be told that it's kept, and lose the link, so it has to outlast a crash from then on.
  await saving.wait_for_disk()
  not @hats.has_failed
}

pub fn remove(id: Int) {
  was_open = id == @project.id
  @hats.change(shelf => shelf.remove(id))
  if was_open { open(@projects[0].id) }
}

// Undo would erase what another tab has done to this design, so such a change ends the history.
fn end_stale_history() {
  if @project.id != @held?.id or @design != @held?.design { @history.clear() }
}

fn save(changed: Project) {
  seen = copy @hats.shelf.find(@project.id)
  if @hats.change(shelf => shelf.put(changed, seen)) {
    @held = changed
  } else {
    @history.clear()
    toasts.show("Another tab has just changed this hat, so please try that again.")
  }
}

pub fn choose_size(index: Size) { save(@project.with_choice(index)) }

pub fn choose_style(chosen: Style) { @hats.change(shelf => shelf.style = chosen) }

pub fn choose_coverage(chosen: Coverage) { @hats.change(shelf => shelf.coverage = chosen) }

pub fn finish_round() { set_rounds_done(@rounds_done + 1) }

pub fn take_back_round() { set_rounds_done(@rounds_done - 1) }

pub fn start_over() { set_rounds_done(0) }

fn set_rounds_done(count: Size) {
  hat = @fit else return
  save(@project.with_rounds_done(hat.repeats, count))
}

pub fn change(changed: Design) {
  if changed != @design { save_with_undo(@project.with_design(changed)) }
}

pub fn add_size() {
  save_with_undo(@project.with_size(HeadSize { ..@size, name: "New size" }))
}

pub fn remove_size(index: Size) { save_with_undo(@project.without_size(index)) }

pub fn sort_sizes() { save_with_undo(@project.with_sizes_sorted()) }

// Makes a change as one step for Undo.
fn save_with_undo(changed: Project) {
  @history.record(Snapshot { project: @project, cursor: @cursor })
  save(changed)
}

pub fn perform(action: Action) {
  var edited = copy @draft
  commands.perform(edit edited, action)
  if not is_within_limits(edited.chart) {
    return toasts.show("A chart can have up to {max_rounds} rounds of {max_stitches} cells.")
  }

  change(Design { ..@design, chart: edited.chart })
  @cursor = edited.cursor
}

pub fn undo() {
  var now = Snapshot { project: @project, cursor: @cursor }
  if @history.undo(edit now) { restore(now) }
}

pub fn redo() {
  var now = Snapshot { project: @project, cursor: @cursor }
  if @history.redo(edit now) { restore(now) }
}

fn restore(snapshot: Snapshot) {
  save(@project.with_design_of(snapshot.project))
  @cursor = snapshot.cursor
}
