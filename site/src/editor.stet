// The chart, with the keys and buttons that edit it.
import icons { Icon }
import widgets/dialog
import widgets/shortcuts
import ./chart { Section }
import ./commands { Action, editing_keys, stitch_keys }
import ./findings { Findings, RoundNote }
import ./glyph { Glyph }
import ./grid { ChartGrid }
import ./stitch { Stitch }
import ./studio

// A button hands the focus back to the chart, so that clicks and typing can be mixed.
fn perform(what: Action) {
  studio.perform(what)
  Window.focus("chart")
  show_cursor()
}

pub action show_cursor() {
  overlap if running

  await next_draw()
  Window.scroll_into_view("cursor")
}

pub view Editor() {
  var listener = shortcuts.Listener()
  live keys = stitch_keys() + editing_keys

  <div class="editor">
    <div class="controls"><Palette/><Tools/></div>
    <ChartGrid
      chart={studio.chart}
      cursor={studio.draft.cursor}
      on.pick={perform(:go_to(value.round, value.cell))}
      id="chart"
      tabindex="0"
      aria-activedescendant="cursor"
      on.keydown={if @listener.press(as_typed(event), @keys) is some(what) { perform(what) }}
    >
      view note(at) { <RoundNote at={at}/> }
    </ChartGrid>
    <Findings on.act={perform(value)}/>
    <CrownOffer/>
    <Hint/>
  </div>
}

// The listener would miss a key if it saw the modifiers that were only held to type it.
fn as_typed(event: KeyEvent) -> KeyEvent {
  is_letter = event.key.size == 1 and event.key[0] is 'a'..='z' | 'A'..='Z'
  if is_letter and not (event.ctrl or event.meta) { return KeyEvent { ..event, shift: false } }

  // Many keyboards need AltGr or Option for these symbols.
  needs_alt = event.alt and event.key is "[" | "]" | "/" | "\\"
  if needs_alt { KeyEvent { ..event, alt: false, ctrl: false } } else { event }
}

view Palette() {
  <div class="palette" role="group" aria-label="Stitches">
    for stitch in Stitch.all {
      <button
        class="stitch"
        aria-label={stitch.words}
        data-tip="{stitch.words}: uses {stitch.uses}, makes {stitch.makes}"
        on.click={perform(:type_in(stitch))}
      >
        <span class="sample"><Glyph stitch={stitch}/></span>
        <span class="names">{stitch.abbreviation}<kbd>{stitch.symbol}</kbd></span>
      </button>
    }
  </div>
}

view Tools() {
  live round = studio.draft.cursor.round

  <div class="tools">
    <Group title="Round {@round + 1}">
      <Tool what={:add_round} label="Add a round"><Icon name={icons.plus}/></Tool>
      <Tool what={:copy_round} label="Copy this round"><Icon name={icons.copy_plus}/></Tool>
      <Tool what={:remove_round} label="Remove this round"><Icon name={icons.trash_2}/></Tool>
    </Group>
    <Group title="Part of">
      <div class="segmented">
        for section in Section.all {
          <button
            class="small"
            aria-pressed={studio.chart.section_of(@round) == section}
            on.click={perform(:set_section(section))}
          >
            {section.label}
          </button>
        }
      </div>
    </Group>
    <Group title="Cell">
      <Tool what={:insert_cell} label="Insert a cell">
        <Icon name={icons.between_vertical_start}/>
      </Tool>
      <Tool what={:delete_cell} label="Delete this cell"><Icon name={icons.eraser}/></Tool>
    </Group>
    <Group title="Repeat">
      <Tool what={:start_repeat} label="Start the repeat at this cell">"Start"</Tool>
      <Tool what={:end_repeat} label="End the repeat at this cell">"End"</Tool>
      <Tool what={:mark_every_round} label="Mark every round like this one">"Every round"</Tool>
    </Group>
  </div>
}

view Group(title: Str, children: view()) {
  <div class="group" role="group" aria-label={title}>
    <span class="title">{title}</span>children()
  </div>
}

view Tool(what: Action, label: Str, children: view()) {
  <button class="small" aria-label={label} data-tip={label} on.click={perform(what)}>
    children()
  </button>
}

view CrownOffer() {
  if studio.is_sound
      and not studio.chart.has_crown()
      and studio.chart.top().makes().per_repeat > 1 {
    <p class="offer">
      "This hat has no crown yet, so its top would be gathered."
      <button class="small" on.click={perform(:add_crown)}>
        <Icon name={icons.sparkles}/>"Shape a crown"
      </button>
    </p>
  }
}

view Hint() {
  var shows_keys = false

  <p class="hint muted">
    "Pick a cell and type. Rounds run right to left, from the bottom up. The red box repeats around "
    "the hat, and the body repeats for height. "
    <button class="link" on.click={@shows_keys = true}>"See all the keys"</button>
  </p>
  if @shows_keys {
    <dialog.Dialog aria-label="Keys" on.close={@shows_keys = false}>
      <h2>"Keys"</h2>
      <p>
        "Type a round as you'd knit it, with brackets around the part that repeats. For two-by-two "
        "rib with a seam stitch at each end, that's " <code>"p[kkpp]p"</code> "."
      </p>
      <shortcuts.Sheet commands={editing_keys}/>
      <footer><button on.click={@shows_keys = false}>"Close"</button></footer>
    </dialog.Dialog>
  }
}
