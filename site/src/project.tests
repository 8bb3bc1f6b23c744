import ./examples

const counts = Repeats { around: 4, up: 1 }

// A size's name stands for its id here, and every size has the same counts.
type Move = choose(u8) | knit(u8) | tick(u8, Bool) | add | remove(u8) | undo

test "every size keeps its own place and tick, as sizes come and go" (moves: List<Move>) {
  var project = Project(0, examples.blank()), history = List<(Project, Set<Text>)>()
  var places = Map<Text, Int>(), cleared = Set<Text>()
  for number, move in moves {
    sizes = copy project.design.sizes
    chosen = sizes[project.size_index()]
    match move {
      :choose(index) => project = project.with_choice(index % sizes.size)
      :knit(count) => {
        project = project.with_rounds_done(counts, count)
        places[chosen.name] = count
      }
      :tick(index, is_ticked) => {
        history.push((project, cleared))
        project = project.with_design(project.design.with_tick(index % sizes.size, is_ticked))
        name = sizes[index % sizes.size].name
        if is_ticked {
          _ = cleared.swap_remove(name)
        } else if sizes.any(size => size.name != name and not cleared.has(size.name)) {
          cleared.add(name)
        }
      }
      :add => if sizes.size < max_sizes {
        history.push((project, cleared))
        project = project.with_size(HeadSize { ..chosen, name: "Size {number}" })
      }
      :remove(index) => if sizes.size > 1 {
        history.push((project, cleared))
        project = project.without_size(index % sizes.size)
        if project.design.sizes.all(size => cleared.has(size.name)) { cleared = Set<Text>() }
      }
      :undo => if history.pop() is some((earlier, was_cleared)) {
        (project, cleared) = (project.with_design_of(earlier), was_cleared)
      }
    }

    for index, size in project.design.sizes {
      expect project.rounds_done(index, counts) == (places.get(size.name) else 0)
      expect size.is_ticked == not cleared.has(size.name)
      if size.name == chosen.name and move is not :choose(_) {
        expect project.size_index() == index
      }
    }
  }
}
