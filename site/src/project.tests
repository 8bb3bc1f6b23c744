import ./examples
import ./sizing { Length }

const counts = Repeats { around: 4, up: 1 }

// A size's name stands for its id here, and every size has the same counts.
type Move =
  | choose(u8)
  | knit(u8)
  | tick(u8, Bool)
  | add
  | remove(u8)
  | measure(u8, Bool)
  | sort
  | undo

test "every size keeps its own place and tick, as sizes come, go and move" (moves: List<Move>) {
  var project = Project(0, examples.blank()), history = List<(Project, Set<Text>)>()
  var places = Map<Text, Int>(), cleared = Set<Text>()
  for number, move in moves {
    sizes = copy project.design.sizes
    chosen = sizes[project.size_index()]
    match move {
      :choose(index) => project = project.with_choice(index % sizes.size)
      :knit(count) => {
        project = project.with_rounds_done(counts, count)
        places[chosen.name] = count
      }
      :tick(index, is_ticked) => {
        history.push((project, cleared))
        project = project.with_design(project.design.with_tick(index % sizes.size, is_ticked))
        name = sizes[index % sizes.size].name
        if is_ticked {
          _ = cleared.swap_remove(name)
        } else if sizes.any(size => size.name != name and not cleared.has(size.name)) {
          cleared.add(name)
        }
      }
      :add => if sizes.size < max_sizes {
        history.push((project, cleared))
        project = project.with_size(HeadSize { ..chosen, name: "Size {number}" })
      }
      :remove(index) => if sizes.size > 1 {
        history.push((project, cleared))
        project = project.without_size(index % sizes.size)
        if project.design.sizes.all(size => cleared.has(size.name)) { cleared = Set<Text>() }
      }
      :measure(index, is_large) => {
        history.push((project, cleared))
        var measured = copy sizes
        measured[index % sizes.size].head = if is_large { 20 } else { 5 }
        project = project.with_design(Design { ..project.design, sizes: measured })
      }
      :sort => {
        history.push((project, cleared))
        project = project.with_sizes_sorted()
      }
      :undo => if history.pop() is some((earlier, was_cleared)) {
        (project, cleared) = (project.with_design_of(earlier), was_cleared)
      }
    }

    for index, size in project.design.sizes {
      expect project.rounds_done(index, counts) == (places.get(size.name) else 0)
      expect size.is_ticked == not cleared.has(size.name)
      if size.name == chosen.name and move is not :choose(_) {
        expect project.size_index() == index
      }
    }
  }
}

// There are few heads and heights to draw from, so that many sizes tie.
const heads: List<Length> = [9.5, 10, 11.49, 11.5]
const heights: List<Length> = [4, 4.01, 10]

test "sizes are sorted by head, then by height, and otherwise stay in order" (
  drawn: List<(u8, u8, Bool)>,
) {
  var sizes: List<HeadSize> = [HeadSize { name: "z", head: 10, height: 4 }]
  for (head, height, is_ticked) in drawn.first_items(max_sizes - 1) {
    name = "{max_sizes - sizes.size}"
    sizes.push(HeadSize { name, head: heads[head % 4], height: heights[height % 3], is_ticked })
  }

  var wanted = List<HeadSize>()
  for head in heads {
    for height in heights {
      wanted += sizes.filter(size => size.head == head and size.height == height)
    }
  }

  design = Design { ..examples.blank(), sizes }
  sorted = Project(0, design).with_sizes_sorted().design
  expect sorted == Design { ..design, sizes: wanted } and sorted.is_smallest_first()
  expect design.is_smallest_first() == (sizes == wanted)
}
