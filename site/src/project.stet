// One saved hat: its design, the size that's chosen, and the knitter's place in each size.
import json { Json }
import ./chart { Chart, Repeats }
import ./design { Design, max_sizes }
import ./sizing { HeadSize }
import ./stitch { Stitch }

// A knitter's place is how many rounds she has done, and a bookmark is how that's saved. It belongs
// to one size, and to the counts that it had, since a size that's given other counts is a different
// hat. The first release saved no `size_id`. The latest is listed first. `chart` is the one that
// she was following. It's none until the design's chart is changed, which is also how earlier
// releases saved every place.
pub data Bookmark {
  repeats: Repeats,
  rounds_done: Size,
  size_id: Int? = none,
  chart: Chart? = none,
}

// `size` is the position of the size that was last chosen. Two sizes can be alike in every way, so
// each has an id. That's its position, until one is added, removed or moved, and then `size_ids`
// lists them.
pub type Project {
  pub readonly key id: Int,
  pub readonly design: Design,
  size: Size = 2,
  bookmarks: List<Bookmark> = [],
  size_ids: List<Int> = [],
  next_size_id: Int = max_sizes,
}
  claim @size_ids.is_empty() or @size_ids.size == @design.sizes.size
  // No two sizes share an id, and no size or bookmark has one that's still to be given out.
  // allow(slow-guard): a design has at most 12 sizes.
  claim every later in 0..@size_ids.size {
    every earlier in 0..later { @size_ids[earlier] != @size_ids[later] }
  }
  claim @next_size_id >= max_sizes and @size_ids.all(id => id < @next_size_id)
  claim every mark in @bookmarks { (mark.size_id else 0) < @next_size_id }

pub Project is Json

pub fn Project.new(id: Int, design: Design) -> Project { Project { id, design } }

pub fn Project.size_index(self) -> Size { min(@size, @design.sizes.size - 1) }

pub fn Project.size_id(self, index: Size) -> Int { @size_ids.get(index) else index }

fn Project.ids(self) -> List<Int> { List.filled_by(@design.sizes.size, index => @size_id(index)) }

pub fn Project.rounds_done(self, index: Size, repeats: Repeats) -> Size {
  @bookmark(index, repeats)?.rounds_done else 0
}

fn Project.bookmark(self, index: Size, repeats: Repeats) -> Bookmark? {
  id = @size_id(index)
  if @marked(id, repeats) is some(mark) { return mark }

  // A bookmark with no id was shown in every size that had its counts, so they all start from it.
  if id < max_sizes { @marked(none, repeats) } else { none }
}

fn Project.marked(self, size_id: Int?, repeats: Repeats) -> Bookmark? {
  @bookmarks.first_where(mark => mark.size_id == size_id and mark.repeats == repeats)
}

// The rounds that she had done in a size, as they were when she last moved her place.
spec fn Project.knitted(self, index: Size, repeats: Repeats) -> [[Stitch]] {
  mark = @bookmark(index, repeats) else return []
  (mark.chart else @design.chart).worked(repeats).first_items(mark.rounds_done)
}

pub fn Project.has_changed_rounds(self, index: Size, repeats: Repeats) -> Bool {
  spec charted = @design.chart.worked(repeats).first_items(@rounds_done(index, repeats))
  claim result == (charted != @knitted(index, repeats))

  mark = @bookmark(index, repeats) else return false
  followed = mark.chart else return false
  not followed.starts_like(@design.chart, repeats, mark.rounds_done)
}

// The bookmarks, each of which names the chart that she was following.
fn Project.pinned_bookmarks(self) -> List<Bookmark> {
  @bookmarks.map(mark => Bookmark { ..mark, chart: mark.chart else @design.chart })
}

// The bookmarks to keep when the design is replaced by this one.
fn Project.bookmarks_under(self, design: Design) -> List<Bookmark> {
  if design.chart == @design.chart { @bookmarks } else { @pinned_bookmarks() }
}

// Where she last was in a size, if that was under other counts than it has now.
pub fn Project.earlier_place(self, index: Size, repeats: Repeats) -> Bookmark? {
  latest = try @bookmarks.first_where(mark => mark.size_id == @size_id(index))
  if latest.repeats != repeats and latest.rounds_done > 0 { latest } else { none }
}

// Moves the knitter's place in the chosen size.
pub fn Project.with_rounds_done(self, repeats: Repeats, count: Size) -> Project {
  claim every index in 0..@design.sizes.size {
    every counts: Repeats {
      is_moved = index == @size_index() and counts == repeats
      result.rounds_done(index, counts)
        == if is_moved { count } else { @rounds_done(index, counts) }
    }
  }

  // She has now knitted that much of this chart, and every other place has the rounds that it had.
  claim every index in 0..@design.sizes.size {
    every counts: Repeats {
      is_moved = index == @size_index() and counts == repeats
      result.knitted(index, counts)
        == if is_moved {
          @design.chart.worked(repeats).first_items(count)
        } else {
          @knitted(index, counts)
        }
    }
  }

  // Whatever counts the size is given next, this place is still there to show.
  claim every counts: Repeats {
    result.earlier_place(@size_index(), counts)?.rounds_done
      == if counts == repeats or count == 0 { none } else { some(count) }
  }

  claim result == Project { ..self, bookmarks: result.bookmarks }

  size_id = some(@size_id(@size_index()))
  others = @bookmarks.filter(mark => mark.size_id != size_id or mark.repeats != repeats)
  Project { ..self, bookmarks: [Bookmark { repeats, rounds_done: count, size_id }] + others }
}

// Whether a size of one project has the same place as a size of another, whatever its counts.
spec fn has_same_place(one: Project, index: Size, other: Project, other_index: Size) -> Bool {
  every counts: Repeats {
    one.rounds_done(index, counts) == other.rounds_done(other_index, counts)
      and one.knitted(index, counts) == other.knitted(other_index, counts)
  }
}

pub fn Project.with_choice(self, index: Size) -> Project {
  require index < @design.sizes.size
  claim result.size_index() == index and result == Project { ..self, size: result.size }

  Project { ..self, size: index }
}

// Chooses the size that was chosen in an earlier copy of this hat, unless it has been removed.
pub fn Project.with_choice_of(self, earlier: Project) -> Project {
  spec wanted = earlier.size_id(earlier.size_index())
  claim result == Project { ..self, size: result.size }
  claim every index in 0..@design.sizes.size {
    if @size_id(index) == wanted { result.size_index() == index }
  }

  chosen = @ids().find(earlier.size_id(earlier.size_index()))
  Project { ..self, size: chosen else @size }
}

// Sizes come, go and move by the functions below, which keep track of which is which.
pub fn Project.with_design(self, design: Design) -> Project {
  require design.sizes.size == @design.sizes.size
  claim result.id == @id and result.design == design and result.size_index() == @size_index()
  claim every index in 0..design.sizes.size { has_same_place(result, index, self, index) }

  Project { ..self, design, bookmarks: @bookmarks_under(design) }
}

pub fn Project.with_size(self, added: HeadSize) -> Project {
  require @design.sizes.size < max_sizes
  claim result.id == @id and result.design == @design.with_size(added)
  claim result.size_index() == @size_index()
  claim every index in 0..@design.sizes.size { has_same_place(result, index, self, index) }
  claim every counts: Repeats { result.rounds_done(@design.sizes.size, counts) == 0 }

  (design, size_ids) = (@design.with_size(added), @ids() + [@next_size_id])
  Project { ..self, design, size: @size_index(), size_ids, next_size_id: @next_size_id + 1 }
}

// The size's bookmarks stay, since Undo may bring it back.
pub fn Project.without_size(self, removed: Size) -> Project {
  require removed < @design.sizes.size and @design.sizes.size > 1
  claim result.id == @id and result.design == @design.without_size(removed)
  claim every index in 0..result.design.sizes.size {
    has_same_place(result, index, self, if index < removed { index } else { index + 1 })
  }

  var size_ids = @ids()
  _ = size_ids.remove(removed)
  Project { ..self, design: @design.without_size(removed), size: @chosen_among(size_ids), size_ids }
}

// Each size takes its id along, and so its bookmarks.
pub fn Project.with_sizes_sorted(self) -> Project {
  spec sources = @design.smallest_first()
  claim result.id == @id and result.design == @design.with_sizes_sorted()
  claim sources[result.size_index()] == @size_index()
  claim every index, source in sources {
    result.size_id(index) == @size_id(source) and has_same_place(result, index, self, source)
  }

  size_ids = @design.smallest_first().map(at => @size_id(at))
  Project { ..self, design: @design.with_sizes_sorted(), size: @chosen_among(size_ids), size_ids }
}

// For Undo, which brings a design back, and never takes back a round that has been knitted.
pub fn Project.with_design_of(self, earlier: Project) -> Project {
  claim result.id == @id and result.design == earlier.design
  claim result.pinned_bookmarks() == @pinned_bookmarks()
  claim every index in 0..earlier.design.sizes.size {
    result.size_id(index) == earlier.size_id(index)
  }

  claim every index in 0..earlier.design.sizes.size {
    every now in 0..@design.sizes.size {
      if earlier.size_id(index) == @size_id(now) { has_same_place(result, index, self, now) }
    }
  }

  (size_ids, next_size_id) = (earlier.ids(), max(@next_size_id, earlier.next_size_id))
  (design, size) = (earlier.design, @chosen_among(size_ids))
  Project { ..self, design, size, bookmarks: @bookmarks_under(design), size_ids, next_size_id }
}

// The chosen size stays chosen when it moves, or others come and go around it.
fn Project.chosen_among(self, size_ids: [Int]) -> Size {
  size_ids.find(@size_id(@size_index())) else @size_index()
}
