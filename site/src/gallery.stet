// The dialog in which to open, start, copy or delete a hat.
import icons { Icon }
import widgets/dialog
import ./design { Design }
import ./examples
import ./hat { Hat }
import ./project { Project }
import ./studio

pub view Gallery(on.close, on.start) {
  fn start(design: Design) {
    studio.add(design)
    on.start()
  }

  <dialog.Dialog class="gallery" aria-label="My hats" on.close={on.close()}>
    <header>
      <hgroup><h2>"My hats"</h2><p>"They're saved in this browser as you work."</p></hgroup>
      <button class="primary" on.click={start(examples.blank())}>
        <Icon name={icons.plus}/>"New hat"
      </button>
      <button class="ghost icon" aria-label="Close" on.click={on.close()}>
        <Icon name={icons.x}/>
      </button>
    </header>
    <ul tabindex="-1">
      for project in studio.projects {
        <Card
          project={project}
          on.open={
            studio.open(project.id)
            on.close()
          }
          on.duplicate={start(Design { ..project.design, name: "{project.design.name} copy" })}
        />
      }
    </ul>
  </dialog.Dialog>
}

view Card(project: Project, on.open, on.duplicate) {
  live design = project.design

  fn delete() {
    (id, question) = (project.id, "Delete “{@design.name}”?")
    if await dialog.confirm(
      question,
      detail: "This can't be undone.",
      accept: "Delete",
      is_destructive: true,
    ) {
      studio.remove(id)
    }
  }

  <li>
    <button
      class="plain picture"
      aria-label="Open {@design.name}"
      aria-current={project.id == studio.project.id}
      on.click={on.open()}
    >
      if @design.fit(@design.sizes[@design.sizes.size / 2]) is some(fit) {
        <Hat design={@design} fit={fit} aria-label={@design.name}/>
      }
    </button>
    <span class="name">{@design.name}</span>
    <button class="ghost icon small" aria-label="Copy {@design.name}" on.click={on.duplicate()}>
      <Icon name={icons.copy_plus}/>
    </button>
    <button
      class="ghost icon small"
      aria-label="Delete {@design.name}"
      disabled={studio.projects.size == 1}
      on.click={await delete()}
    >
      <Icon name={icons.trash_2}/>
    </button>
  </li>
}
