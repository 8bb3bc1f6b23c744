import icons { Icon }
import widgets/shortcuts { Command }
import widgets/tabs
import widgets/toasts
import widgets/tooltips
import ./editor { Editor }
import ./findings { Verdict }
import ./hat { Lighting }
import ./instructions
import ./leaflet { Leaflet }
import ./pattern
import ./preview { Preview }
import ./sizes { Sizes }
import ./studio

type Direction = undo | redo

const history_keys: List<Command<Direction>> = [
  Command { id: :undo, label: "Undo", keys: "mod+z" },
  Command { id: :redo, label: "Redo", keys: "mod+shift+z" },
  Command { id: :redo, label: "Redo", keys: "mod+y" },
]

view Page() {
  var listener = shortcuts.Listener()

  <div
    class="app"
    style.--main-yarn={studio.design.main.color}
    style.--contrast-yarn={studio.design.contrast.color}
    on.keydown={match @listener.press(event, history_keys) {
      some(:undo) => studio.undo()
      some(:redo) => studio.redo()
      none => {}
    }}
  >
    <Header/>
    <main>
      <Work/>
      <Preview/>
    </main>
    <Lighting/>
    <toasts.ToastList/>
    <tooltips.Tooltips/>
  </div>
}

table Step | label: Str {
  chart    | "Chart"
  sizes    | "Sizes"
  pattern  | "Pattern"
}

view Work() {
  var step = Step.chart

  <div class="sheet">
    <div class="steps">
      <tabs.Tabs
        id="steps"
        aria-label="Steps"
        items={Step.all}
        selected={@step}
        on.select={@step = value}
      >
        view label(item) { {item.label} }
      </tabs.Tabs>
      <Verdict/>
    </div>
    <tabs.Panel id="steps">
      match @step {
        :chart => <Editor/>
        :sizes => <Sizes/>
        :pattern => {
          if studio.fit is some(fit) and pattern.write(studio.chart, fit.repeats) is some(written) {
            <Leaflet fit={fit} passages={instructions.passages(written, studio.style)}/>
          } else {
            <NotYet on.back={@step = :chart}/>
          }
        }
      }
    </tabs.Panel>
  </div>
}

view NotYet(on.back) {
  <div class="empty">
    <Icon name={icons.triangle_alert}/>
    <h2>"This hat can't be knitted yet"</h2>
    <p>"Its instructions will appear as soon as every round adds up."</p>
    <button on.click={on.back()}>"Back to the chart"</button>
  </div>
}

view Header() {
  <header>
    <hgroup>
      <h1>"Tiny Hat Stitch Chart"</h1>
      <p>"Chart one hat, and knit it for every tiny head."</p>
    </hgroup>
    <div class="actions">
      <button
        class="ghost icon"
        aria-label="Undo"
        data-tip="Undo"
        disabled={not studio.can_undo}
        on.click={studio.undo()}
      >
        <Icon name={icons.undo_2}/>
      </button>
      <button
        class="ghost icon"
        aria-label="Redo"
        data-tip="Redo"
        disabled={not studio.can_redo}
        on.click={studio.redo()}
      >
        <Icon name={icons.redo_2}/>
      </button>
    </div>
  </header>
}
