// The hats that are kept in this browser.
import json { Json }
import ./chart { Repeats }
import ./design { Design }
import ./examples
import ./writing { Style }

// `size` is the position of the size that was last chosen.
pub data Project { key id: Int, design: Design, size: Size = 2, bookmarks: List<Bookmark> = [] }

pub fn Project.size_index(self) -> Size { min(@size, @design.sizes.size - 1) }

// The chosen size stays chosen when others come and go around it.
pub fn Project.with_design(self, design: Design) -> Project {
  at = @size_index()
  if design.sizes.size == @design.sizes.size { return Project { ..self, design } }
  Project { ..self, design, size: design.sizes.find(@design.sizes[at]) else at }
}

// A knitter's place goes with the repeat counts and not with a size's name, since a size that's
// given other counts is a different hat.
pub data Bookmark { repeats: Repeats, rounds_done: Size }

pub fn Project.rounds_done(self, repeats: Repeats) -> Size {
  @bookmarks.first_where(mark => mark.repeats == repeats)?.rounds_done else 0
}

pub fn Project.with_bookmark(self, bookmark: Bookmark) -> Project {
  others = @bookmarks.filter(mark => mark.repeats != bookmark.repeats)
  Project { ..self, bookmarks: others + [bookmark] }
}

pub data Shelf {
  projects: List<Project>,
  next_id: Int,
  last_opened: Int,
  style: Style = :abbreviated,
} where projects.size >= 1

pub Shelf is Json

pub fn Shelf.with_examples() -> Shelf {
  designs = examples.all()
  projects = List.filled_by(designs.size, id => Project { id, design: designs[id] })
  Shelf { projects, next_id: designs.size, last_opened: 0 }
}

// Falls back on the first, since another tab may have deleted the one that's asked for.
pub fn Shelf.find(self, id: Int) -> read Project {
  @projects[@projects.find_where(project => project.id == id) else 0]
}

// Returns the new project's id.
pub fn Shelf.add(edit self, design: Design) -> Int {
  id = @next_id
  @projects.push(Project { id, design })
  @next_id += 1
  id
}

// A project that another tab has just deleted comes back, so that the change isn't lost.
pub fn Shelf.put(edit self, project: Project) {
  claim @projects.has(project)
  claim every other in old @projects { other.id == project.id or @projects.has(other) }

  if @projects.find_where(other => other.id == project.id) is some(at) {
    @projects[at] = project
  } else {
    @projects.push(project)
  }
}

// The last hat stays, so that there's always one to show.
pub fn Shelf.remove(edit self, id: Int) {
  rest = @projects.filter(project => project.id != id)
  if not rest.is_empty() { @projects = rest }
}
