// Keeps the shelf of hats in the browser's storage, through a crash or a new release.
import storage
import ./shelf { Shelf }

const key = "hats"

// `on.outside_change` hears of another tab's save, and of work that comes back after a crash.
pub helper saved_hats(on.outside_change) {
  // Earlier releases saved here. It's only read, and stands in until `store` is first saved.
  live old_store = storage.slot(key, Shelf.with_examples())

  // This area outlasts a browser that's killed.
  live store =
    storage.slot(key, @old_store.value, area: :unsent, on.outside_change: on.outside_change())

  pub live shelf = @store.value
  pub live has_failed = @store.has_failed

  // Saved text that the examples stand in for. It's kept here, since the next save replaces it.
  pub var unreadable = unreadable_text()

  task keep_unreadable {
    restart on @store.is_unreadable, @old_store.is_unreadable

    if unreadable_text() is some(text) { @unreadable = text }
  }

  fn unreadable_text() -> Text? {
    if @store.is_unreadable { return Storage.get(:unsent, key) }
    if @store.found is none and @old_store.is_unreadable { Storage.get(:local, key) } else { none }
  }

  // Edits the newest saved shelf, which may be newer than `shelf`, and saves it.
  pub fn change<R: Owned>(make_change: pure fn(edit Shelf) -> R) -> R { @store.change(make_change) }
}

// Ends when what a crash took has been put back, and what's been saved would outlast another.
// There's no such file, but Storage does its jobs in order. test/crash.py checks that this is so.
pub fn wait_for_disk() { _ = await Storage.get_file(key) }

// A crash leaves older hats for a moment. They'd show the wrong place, and a change to them would
// be saved over the newer ones. So the page waits, unless the disk seems not to be answering.
pub fn wait_at_start() {
  await race(() => await wait_for_disk(), () => await sleep(5s))
}
