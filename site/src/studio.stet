// The design that's open. Other files read it, and change it through the functions here.
import storage
import extra/undo
import widgets/toasts
import ./check
import ./commands { Action }
import ./design { Coverage, Design, is_within_limits, max_rounds, max_stitches }
import ./editing { Cursor, Draft }
import ./project { Project }
import ./shelf { Shelf }
import ./sizing { HeadSize }
import ./writing { Style }

// Undo brings the cursor back too, so that typing can go on from there.
data Snapshot { project: Project, cursor: Cursor }

var history = undo.History<Snapshot>.new(max_steps: 200)

// Earlier releases saved here. It's only read, and stands in until `store` is first saved.
live old_store = storage.slot("hats", Shelf.with_examples())

// This area outlasts a browser that's killed.
live store =
  storage.slot("hats", @old_store.value, area: :unsent, on.outside_change: end_stale_history())

// Saved text that the examples stand in for. It's kept here, since the next save replaces it.
pub var unreadable = unreadable_text()

// The hat as this tab last opened or saved it. Each tab has its own hat open, in its own size.
var held = copy @store.value.find(@store.value.last_opened)
var cursor = Cursor {}
pub var is_ready = false

pub live projects = @store.value.projects
pub live style = @store.value.style
pub live coverage = @store.value.coverage
pub live project = @store.value.find(@held.id).with_choice_of(@held)
pub live design = @project.design
pub live chart = @design.chart
pub live draft = Draft(@chart, @cursor)
pub live size_index = @project.size_index()
pub live size = @design.sizes[@size_index]
pub live pattern_sizes = @design.covered(@coverage, @size_index)
pub live fit = @design.fit(@size)
pub live flags = check.flags(@chart)
pub live is_sound = @flags.is_empty() and @fit is not none

pub live rounds_done: Size = if @fit is some(hat) {
  min(@project.rounds_done(@size_index, hat.repeats), hat.rounds)
} else {
  0
}

// Tells apart the places that a knitter can have, in all of her hats.
pub live work_in_hand = (@project.id, @project.size_id(@size_index), @fit?.repeats)

pub live can_undo = @history.can_undo()
pub live can_redo = @history.can_redo()

// Ends when what a crash took has been put back, and what's been saved would outlast another.
// There's no such file, but Storage does its jobs in order. test/crash.py checks that this is so.
fn wait_for_disk() { _ = await Storage.get_file("hats") }

// A crash leaves older hats for a moment. They'd show the wrong place, and a change to them would
// be saved over the newer ones. So the page waits, unless the disk seems not to be answering.
task get_ready {
  await race(() => await wait_for_disk(), () => await sleep(5s))
  @held = @store.value.find(@store.value.last_opened)
  @cursor = Cursor { round: @chart.body_start }
  @is_ready = true
}

fn unreadable_text() -> Text? {
  if @store.is_unreadable { return Storage.get(:unsent, "hats") }
  if @store.found is none and @old_store.is_unreadable { Storage.get(:local, "hats") } else { none }
}

task keep_unreadable {
  restart on @store.is_unreadable, @old_store.is_unreadable

  if unreadable_text() is some(text) { @unreadable = text }
}

// Undo would erase what another tab has done to this design, so such a change ends the history.
fn end_stale_history() {
  if @project.id != @held.id or @design != @held.design { @history.clear() }
}

fn save(changed: Project) {
  seen = copy @store.value.find(@held.id)
  if @store.change(shelf => shelf.put(changed, seen)) {
    @held = changed
  } else {
    @history.clear()
    toasts.show("Another tab has just changed this hat, so please try that again.")
  }
}

pub fn choose_size(index: Size) { save(@project.with_choice(index)) }

pub fn choose_style(chosen: Style) { @store.change(shelf => shelf.style = chosen) }

pub fn choose_coverage(chosen: Coverage) { @store.change(shelf => shelf.coverage = chosen) }

pub fn finish_round() { set_rounds_done(@rounds_done + 1) }

pub fn take_back_round() { set_rounds_done(@rounds_done - 1) }

pub fn start_over() { set_rounds_done(0) }

fn set_rounds_done(count: Size) {
  hat = @fit else return
  save(@project.with_rounds_done(hat.repeats, count))
}

pub fn change(changed: Design) {
  if changed != @design { save_step(@project.with_design(changed)) }
}

pub fn add_size() {
  save_step(@project.with_size(HeadSize { ..@size, name: "New size" }))
}

pub fn remove_size(index: Size) { save_step(@project.without_size(index)) }

pub fn sort_sizes() { save_step(@project.with_sizes_sorted()) }

// Makes a change as one step for Undo.
fn save_step(changed: Project) {
  @history.record(Snapshot { project: @project, cursor: @cursor })
  save(changed)
}

pub fn perform(action: Action) {
  var edited = copy @draft
  commands.perform(edit edited, action)
  if not is_within_limits(edited.chart) {
    return toasts.show("A chart can have up to {max_rounds} rounds of {max_stitches} cells.")
  }

  change(Design { ..@design, chart: edited.chart })
  @cursor = edited.cursor
}

pub fn undo() {
  var now = Snapshot { project: @project, cursor: @cursor }
  if @history.undo(edit now) { restore(now) }
}

pub fn redo() {
  var now = Snapshot { project: @project, cursor: @cursor }
  if @history.redo(edit now) { restore(now) }
}

fn restore(snapshot: Snapshot) {
  save(@project.with_design_of(snapshot.project))
  @cursor = snapshot.cursor
}

pub fn open(id: Int) {
  @store.change(shelf => shelf.last_opened = id)
  if id != @held.id {
    @history.clear()
    @held = @store.value.find(id)
  }

  @cursor = Cursor { round: @chart.body_start }
}

pub fn add(added: Design) { open(@store.change(shelf => shelf.add(added))) }

// Returns whether the hat is kept. One that was added too soon after a crash would be replaced by
// what comes back.
pub fn receive(sent: Design) -> Bool {
  await wait_for_disk()
  open(@store.change(shelf => shelf.receive(sent)))
  await wait_for_disk()
  not @store.has_failed
}

pub fn remove(id: Int) {
  was_open = id == @project.id
  @store.change(shelf => shelf.remove(id))
  if was_open { open(@projects[0].id) }
}
