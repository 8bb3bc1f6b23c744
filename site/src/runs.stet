// Finds what repeats in a list, whether that's of stitches or of rounds.

pub data Run<T> { item: T, count: Size }

// Some items that are worked `times` times over.
pub data Group<T> { items: List<T>, times: Size }

pub spec fn expand_runs<T: Copy>(runs: [Run<T>]) -> [T] {
  runs.flat_map(run => [run.item].repeat(run.count))
}

pub spec fn expand_groups<T: Copy>(groups: [Group<T>]) -> [T] {
  groups.flat_map(group => group.items.repeat(group.times))
}

// Puts equal neighbors together.
pub fn find_runs<T: Equal + Copy>(items: [T]) -> List<Run<T>> {
  claim expand_runs(result) == items and result.all(run => run.count >= 1)

  var runs = List<Run<T>>(), at: Size = 0
  while at < items.size {
    count = times_at_start(items[at..], 1)
    runs.push(Run { item: items[at], count })
    at += count
  }

  runs
}

// Splits the items into groups. One that's part of no repetition is a group by itself.
pub fn find_groups<T: Equal + Copy>(items: [T]) -> List<Group<T>> {
  claim expand_groups(result) == items

  var groups = List<Group<T>>(), at: Size = 0
  while at < items.size {
    width = best_width(items[at..])
    times = times_at_start(items[at..], width)
    groups.push(Group { items: items[at..][..width], times })
    at += width * times
  }

  groups
}

// All of the items as one group that's as short as it can be, so that "kpkp" is "kp" twice.
pub fn smallest_group<T: Equal + Copy>(items: [T]) -> Group<T> {
  claim result.items.repeat(result.times) == items

  for width in 1..items.size {
    times = times_at_start(items, width)
    if width * times == items.size { return Group { items: items[..width], times } }
  }

  Group { items, times: 1 }
}

// The width of the opening group that saves writing the most items.
fn best_width<T: Equal + Copy>(items: [T]) -> Size {
  require items.size >= 1
  claim 1 <= result <= items.size

  var best: Size = 1, most_saved = 0
  for width in 2..=items.size / 2 {
    saved = width * (times_at_start(items, width) - 1)
    if saved > most_saved { (best, most_saved) = (width, saved) }
  }

  best
}

// How many times in a row the list begins with its first `width` items.
fn times_at_start<T: Equal + Copy>(items: [T], width: Size) -> Size {
  require 1 <= width <= items.size
  claim result >= 1 and width * result <= items.size
  claim items[..width].repeat(result) == items[..width * result]

  var times: Size = 1, end = width
  while items[end..].starts_with(items[..width]) {
    invariant times >= 1 and end == width * times and end <= items.size

    times += 1
    end += width
  }

  times
}
