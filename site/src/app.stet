import browser
import icons { Icon }
import site
import widgets/dialog
import widgets/shortcuts { Command }
import widgets/tabs
import widgets/toasts
import widgets/tooltips
import ./along { KnitAlong }
import ./editor { Editor }
import ./findings { Verdict }
import ./gallery { Gallery }
import ./hat { Lighting }
import ./instructions
import ./leaflet { Leaflet }
import ./preview { Preview }
import ./project { Project }
import ./sharing { ShareButton }
import ./shelf { Shelf }
import ./sizes { Sizes }
import ./studio

// The site works in any folder.
const config = site.Config { base: "./" }

// Undo brings back neither a deleted hat nor a knitter's place, so she's always asked first.
claim before studio.remove(_) { dialog.confirm returned true }
claim never uses Shelf.remove except [studio.remove]
claim before studio.start_over() { dialog.confirm returned true }

claim never uses Project.with_rounds_done except [
  studio.finish_round,
  studio.take_back_round,
  studio.start_over,
]

type Direction = undo | redo

const history_keys: List<Command<Direction>> = [
  Command { id: :undo, label: "Undo", keys: "mod+z" },
  Command { id: :redo, label: "Redo", keys: "mod+shift+z" },
  Command { id: :redo, label: "Redo", keys: "mod+y" },
]

fn retrace(direction: Direction) {
  before = copy studio.draft
  match direction {
    :undo => studio.undo()
    :redo => studio.redo()
  }

  if studio.draft != before { editor.show_cursor() }
}

// The browser has one undo list for all of a page's fields, and would replay it in those that have
// since been given other text. Its keys and its menus both come by way of this event.
fn is_from_history(event: EventHandle) -> Bool {
  browser.event_of(event)?.as<InputEvent>()?.input_type is some("historyUndo" | "historyRedo")
}

view Page() {
  var listener = shortcuts.Listener()

  if not studio.is_ready { return }

  <div
    class="app"
    style.--contrast-yarn={studio.design.contrast.color}
    on.keydown={if @listener.press(event, history_keys) is some(direction) { retrace(direction) }}
    on.beforeinput={if is_from_history(event.handle) { event.prevent_default() }}
  >
    <Header/>
    if studio.unreadable is some(text) { <Unreadable text={text}/> }
    // What's being typed is dropped if another hat takes this one's place.
    <main key={studio.project.id}>
      <Work/>
      <Preview
        rounds_done={if @step == :knit and studio.is_sound { studio.rounds_done } else { none }}
      />
    </main>
    <Lighting/>
    <dialog.ConfirmDialog/>
    <toasts.ToastList/>
    <tooltips.Tooltips/>
  </div>
}

view Unreadable(text: Str) {
  <p class="alert warning unreadable" role="alert">
    "The hats saved in this browser couldn't be read, so it has started again from the examples. "
    "Keep a copy, which whoever looks after this page may be able to mend. "
    <button class="small" on.click={Files.download(File([text], "hats.json"))}>
      "Download them"
    </button>
  </p>
}

// The steps of making a hat, which the page shows as its tabs.
table Step | label: Str {
  chart    | "Chart"
  sizes    | "Sizes"
  pattern  | "Pattern"
  knit     | "Knit along"
}

var step = Step.chart

view Work() {
  <div class="sheet">
    <div class="steps">
      <tabs.Tabs
        id="steps"
        aria-label="Steps"
        items={Step.all}
        selected={@step}
        on.select={@step = value}
      >
        view label(item) { {item.label} }
      </tabs.Tabs>
      <Verdict/>
    </div>
    <tabs.Panel id="steps">
      match @step {
        :chart => <Editor/>
        :sizes => <Sizes/>
        :knit => if studio.is_sound and studio.fit is some(fit) {
          <KnitAlong fit={fit}/>
        } else {
          <NotYet/>
        }
        :pattern => if instructions.sheet(studio.design, studio.pattern_sizes, studio.style)
            is some(sheet) {
          <Leaflet sheet={sheet}/>
        } else {
          <NotYet/>
        }
      }
    </tabs.Panel>
  </div>
}

view NotYet() {
  <div class="empty">
    <Icon name={icons.triangle_alert}/>
    <h2>"This hat can't be knitted yet"</h2>
    <p>"Its instructions will appear as soon as every round adds up."</p>
    <button on.click={@step = :chart}>"Back to the chart"</button>
  </div>
}

view Header() {
  var shows_gallery = false

  <header>
    <hgroup>
      <h1>"Tiny Hat Stitch Chart"</h1>
      <p>"Chart one hat, and knit it for every tiny head."</p>
    </hgroup>
    <div class="actions">
      <button
        class="ghost icon"
        aria-label="Undo"
        data-tip="Undo"
        disabled={not studio.can_undo}
        on.click={retrace(:undo)}
      >
        <Icon name={icons.undo_2}/>
      </button>
      <button
        class="ghost icon"
        aria-label="Redo"
        data-tip="Redo"
        disabled={not studio.can_redo}
        on.click={retrace(:redo)}
      >
        <Icon name={icons.redo_2}/>
      </button>
      <ShareButton/>
      <button on.click={@shows_gallery = true}><Icon name={icons.layout_grid}/>"My hats"</button>
    </div>
  </header>
  if @shows_gallery {
    <Gallery
      on.close={@shows_gallery = false}
      on.start={
        @shows_gallery = false
        @step = :chart
      }
    />
  }
}
