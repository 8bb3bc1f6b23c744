import ./examples

const counts = Repeats { around: 4, up: 1 }

// A size's name stands for its id here, and every size has the same counts.
type Move = choose(u8) | knit(u8) | add | remove(u8) | undo

test "every size keeps its own place, as sizes come and go" (moves: List<Move>) {
  var project = Project(0, examples.blank()), history = List<Project>()
  var places = Map<Text, Int>()
  for number, move in moves {
    sizes = copy project.design.sizes
    chosen = sizes[project.size_index()]
    match move {
      :choose(index) => project = project.with_choice(index % sizes.size)
      :knit(count) => {
        project = project.with_rounds_done(counts, count)
        places[chosen.name] = count
      }
      :add => if sizes.size < max_sizes {
        history.push(project)
        project = project.with_size(HeadSize { ..chosen, name: "Size {number}" })
      }
      :remove(index) => if sizes.size > 1 {
        history.push(project)
        project = project.without_size(index % sizes.size)
      }
      :undo => if history.pop() is some(earlier) { project = project.with_design_of(earlier) }
    }

    for index, size in project.design.sizes {
      expect project.rounds_done(index, counts) == (places.get(size.name) else 0)
      if size == chosen and move is not :choose(_) { expect project.size_index() == index }
    }
  }
}
