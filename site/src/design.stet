// Everything that a designer decides about one hat.
import json { Json }
import ./chart { Chart }
import ./sizing { Ease, Fit, Gauge, HeadSize }

pub table Yarn | label: Str | color: Literal {
  cream        | "Cream"    | "#f6ecd9"
  butter       | "Butter"   | "#f3d37a"
  pumpkin      | "Pumpkin"  | "#ec9349"
  blush        | "Blush"    | "#f2b5b9"
  berry        | "Berry"    | "#cf4a62"
  lilac        | "Lilac"    | "#bba6dc"
  sky          | "Sky"      | "#9cc6e6"
  navy         | "Navy"     | "#476694"
  mint         | "Mint"     | "#a9d9c0"
  leaf         | "Leaf"     | "#6c9c5b"
}

pub data Design {
  name: Text,
  chart: Chart,
  gauge: Gauge = Gauge { stitches: 8, rounds: 11 },
  ease: Ease = 10,
  sizes: List<HeadSize> = usual_sizes,
  main: Yarn = :cream,
  contrast: Yarn = :berry,
}
  where is_within_limits(chart)
    and 1 <= sizes.size <= max_sizes
    and sizes.any(size => size.is_ticked)

pub Design is Json

// These are far more than a hat needs. They keep the page quick, whatever a link holds.
pub const max_stitches = 100
pub const max_rounds = 150
pub const max_sizes = 12

pub fn is_within_limits(chart: Chart) -> Bool {
  chart.rounds.size <= max_rounds and chart.rounds.all(round => round.size() <= max_stitches)
}

// These limit a name that's typed or that comes by a link. One that's already saved may be longer.
pub const max_hat_name = 60
pub const max_size_name = 30

pub fn Design.with_short_names(self) -> Design {
  claim result == Design { ..self, name: result.name, sizes: result.sizes }
  claim is_cut(result.name, @name, 60) and result.sizes.size == @sizes.size
  claim every at, size in result.sizes {
    size == HeadSize { ..@sizes[at], name: size.name } and is_cut(size.name, @sizes[at].name, 30)
  }

  sizes = @sizes.map(size => HeadSize { ..size, name: size.name.first_chars(max_size_name) })
  Design { ..self, name: @name.first_chars(max_hat_name), sizes }
}

spec fn is_cut(short: Str, whole: Str, limit: Int) -> Bool {
  whole.starts_with(short) and short.char_count() == min(whole.char_count(), limit)
}

// Roughly the middle head for a baby who's born at each age.
const usual_sizes: List<HeadSize> = [
  HeadSize { name: "24 weeks", head: 8.5, height: 3.5 },
  HeadSize { name: "28 weeks", head: 10, height: 4 },
  HeadSize { name: "32 weeks", head: 11.5, height: 4.5 },
  HeadSize { name: "36 weeks", head: 12.75, height: 5 },
  HeadSize { name: "Full term", head: 14, height: 5.5 },
]

pub fn Design.fit(self, size: HeadSize) -> Fit? { sizing.fit(@chart, @gauge, @ease, size) }

pub fn Design.with_sizes_sorted(self) -> Design {
  claim result == Design { ..self, sizes: result.sizes }
  claim every at, source in @smallest_first() { result.sizes[at] == @sizes[source] }

  // No size is lost or doubled, and a second sort would have nothing to do.
  claim is_permutation(result.sizes, @sizes)
  claim result.is_smallest_first()

  order = @smallest_first()
  spec positions = range_list(0, @sizes.size)
  proof permutation_map<Int, HeadSize>(order, positions, at => @sizes[at])
  prove positions.map(at => @sizes[at]) == @sizes
  Design { ..self, sizes: order.map(at => @sizes[at]) }
}

// The sizes' positions, from the smallest size to the largest.
pub fn Design.smallest_first(self) -> List<Size> {
  claim result.size == @sizes.size and result.all(at => at < @sizes.size)
  claim every at in 0..@sizes.size { result.has(at) }
  claim is_permutation<Int>(result, range_list(0, @sizes.size))
  claim every later in 0..result.size {
    every earlier in 0..later { @goes_before(result[earlier], result[later]) }
  }

  positions: List<Size> = List.filled_by(@sizes.size, at => at)
  positions.sorted_by(at => sort_key(@sizes[at]))
}

pub fn Design.is_smallest_first(self) -> Bool {
  claim result == every later in 0..@sizes.size {
    every earlier in 0..later { @goes_before(earlier, later) }
  }

  @sizes.map(sort_key).is_sorted()
}

// Whether the size at one position belongs before the size at another.
pub spec fn Design.goes_before(self, one: Int, other: Int) -> Bool {
  (first, second) = (@sizes[one], @sizes[other])
  if first.head != second.head { return first.head < second.head }
  if first.height != second.height { first.height < second.height } else { one < other }
}

fn sort_key(size: HeadSize) -> (Int, Int) { (size.head.units, size.height.units) }

// Which sizes a pattern is written for.
pub table Coverage | label: Str {
  this_size        | "This size"
  several_sizes    | "Several sizes"
}

pub fn Design.covered(self, coverage: Coverage, chosen: Size) -> List<HeadSize> {
  require chosen < @sizes.size
  claim result.size >= 1
  claim if coverage == :several_sizes { result == @sizes.filter(size => size.is_ticked) }

  match coverage {
    :this_size => [@sizes[chosen]]
    :several_sizes => @sizes.filter(size => size.is_ticked)
  }
}

// Which figure in each list is this size's.
pub fn Design.index_among_ticked(self, index: Size) -> Size? {
  require index < @sizes.size
  claim (result is none) == not @sizes[index].is_ticked
  claim if result is some(at) {
    @covered(:several_sizes, index)[..at + 1] == @sizes[..index + 1].filter(size => size.is_ticked)
      and @covered(:several_sizes, index)[at] == @sizes[index]
  }

  if @sizes[index].is_ticked { @sizes[..index].count(size => size.is_ticked) } else { none }
}

pub fn Design.is_last_tick(self, index: Size) -> Bool {
  claim result == every at, size in @sizes { size.is_ticked == (at == index) }

  @sizes.find_where(size => size.is_ticked) == index
    and @sizes.find_last_where(size => size.is_ticked) == index
}

// The last tick stays, so that there's always a pattern.
pub fn Design.with_tick(self, index: Size, is_ticked: Bool) -> Design {
  require index < @sizes.size
  claim result == Design { ..self, sizes: result.sizes }
  claim result.sizes == @sizes.with_item_at(index, HeadSize {
    ..@sizes[index],
    is_ticked: is_ticked or @is_last_tick(index),
  })

  // No tick changes the hat that any size gets.
  claim every at, size in @sizes { result.fit(result.sizes[at]) == @fit(size) }

  if @is_last_tick(index) { return self }
  var sizes = @sizes
  sizes[index].is_ticked = is_ticked
  Design { ..self, sizes }
}

// An added size is ticked, even if it's a copy of one that isn't.
pub fn Design.with_size(self, added: HeadSize) -> Design {
  require @sizes.size < max_sizes
  claim result == Design { ..self, sizes: result.sizes }
  claim result.sizes == @sizes + [HeadSize { ..added, is_ticked: true }]

  Design { ..self, sizes: @sizes + [HeadSize { ..added, is_ticked: true }] }
}

// If the size had the last tick, the rest are all ticked, so that there's still a pattern.
pub fn Design.without_size(self, removed: Size) -> Design {
  require removed < @sizes.size and @sizes.size > 1
  claim result == Design { ..self, sizes: result.sizes }
  claim result.sizes
    == if @is_last_tick(removed) {
      @sizes.without(removed).map(size => HeadSize { ..size, is_ticked: true })
    } else {
      @sizes.without(removed)
    }

  var sizes = @sizes
  _ = sizes.remove(removed)
  if @is_last_tick(removed) {
    sizes = sizes.map(size => HeadSize { ..size, is_ticked: true })
  }

  Design { ..self, sizes }
}
