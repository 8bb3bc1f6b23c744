// The hats that are kept in this browser.
import json { Json }
import ./design { Coverage, Design }
import ./examples
import ./project { Project }
import ./writing { Style }

pub data Shelf {
  projects: List<Project>,
  next_id: Int,
  last_opened: Int,
  style: Style = :abbreviated,
  coverage: Coverage = :this_size,
} where projects.size >= 1

pub Shelf is Json

pub fn Shelf.with_examples() -> Shelf {
  designs = examples.all()
  projects = List.filled_by(designs.size, id => Project(id, designs[id]))
  Shelf { projects, next_id: designs.size, last_opened: 0 }
}

// Falls back on the first, since another tab may have deleted the one that's asked for.
pub fn Shelf.find(self, id: Int) -> read Project {
  claim result.id == id or not @projects.any(project => project.id == id)

  @projects[@projects.find_where(project => project.id == id) else 0]
}

// Returns the new project's id.
pub fn Shelf.add(edit self, design: Design) -> Int {
  claim @projects == old @projects + [Project(result, design)]
  claim result == old @next_id and @next_id > result

  id = @next_id
  @projects.push(Project(id, design))
  @next_id += 1
  id
}

// Returns the id of the hat that a link holds. Following the same link twice doesn't make a second
// copy, even of a hat whose names were saved whole.
pub fn Shelf.receive(edit self, sent: Design) -> Int {
  claim @projects.any(
    kept => kept.id == result and (kept.design == sent or kept.design == sent.with_short_names())
  )
  claim @projects == old @projects
    or @projects == old @projects + [Project(result, sent.with_short_names())]

  short = sent.with_short_names()
  found = @projects.first_where(kept => kept.design == sent)
    else @projects.first_where(kept => kept.design == short)
  if found is some(kept) { kept.id } else { @add(short) }
}

// Saves a change that was made to `seen`, unless another tab has changed that hat since. One that
// another tab has just deleted comes back, so that the change isn't lost.
pub fn Shelf.put(edit self, project: Project, seen: Project) -> Bool {
  // Nothing is replaced but the very hat that was seen, so nobody's later work is.
  claim every other in old @projects { other == seen or @projects.has(other) }
  claim every other in old @projects { other.id == project.id or @projects.has(other) }
  claim if result { @projects.has(project) and @find(project.id) == project }
  claim result or (old @projects).any(other => other.id == project.id and other != seen)

  if @projects.find_where(other => other.id == project.id) is some(at) {
    if @projects[at] != seen { return false }
    @projects[at] = project
  } else {
    @projects.push(project)
  }

  true
}

// The last hat stays, so that there's always one to show.
pub fn Shelf.remove(edit self, id: Int) {
  claim every other in old @projects { other.id == id or @projects.has(other) }
  claim @projects.all(project => project.id != id)
    or (old @projects).all(project => project.id == id)
  claim @next_id == old @next_id

  rest = @projects.filter(project => project.id != id)
  if not rest.is_empty() { @projects = rest }
}
