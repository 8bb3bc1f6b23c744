// The written pattern for the chosen size or the ticked ones, to read, copy or print.
import icons { Icon }
import widgets/toasts
import ./design { Coverage }
import ./glyph { Glyph }
import ./grid { ChartGrid }
import ./instructions { Passage, Sheet }
import ./prose { Prose }
import ./studio
import ./writing { Style }

pub view Leaflet(sheet: Sheet) {
  fn copy_text() {
    is_copied = await Clipboard.write(sheet.text(studio.design, studio.style))
    toasts.show(if is_copied { "Copied the pattern." } else { "This browser wouldn't copy it." })
  }

  <div class="bar">
    <CoverageSwitch/>
    <StyleSwitch/>
    <div class="sending">
      <button class="small" on.click={await copy_text()}>
        <Icon name={icons.clipboard}/>"Copy text"
      </button>
      <button class="small primary" on.click={Window.print()}>
        <Icon name={icons.printer}/>"Print"
      </button>
    </div>
  </div>
  if studio.coverage == :several_sizes { <Ticks/> }
  <article class="leaflet">
    <div class="written">
      <h2>{studio.design.name}</h2>
      <ul class="summary">
        for at, line in sheet.summary key at { <li><Words words={line}/></li> }
      </ul>
      for passage in sheet.passages key passage.title { <Paragraphs passage={passage}/> }
    </div>
    <div class="charted">
      <ChartGrid chart={studio.chart} class="printed"/>
      <Key/>
    </div>
  </article>
}

view CoverageSwitch() {
  <div class="segmented" role="group" aria-label="Pattern for">
    for coverage in Coverage.all {
      <button
        class="small"
        aria-pressed={coverage == studio.coverage}
        on.click={studio.choose_coverage(coverage)}
      >
        {coverage.label}
      </button>
    }
  </div>
}

view Ticks() {
  <div class="ticks" role="group" aria-label="Sizes in the pattern">
    for index, size in studio.design.sizes key index {
      <label>
        <input
          type="checkbox"
          aria-label="Include {size.name}"
          checked={size.is_ticked}
          disabled={studio.design.is_last_tick(index)}
          on.change={studio.change(studio.design.with_tick(index, checked))}
        />
        <span>{size.name}</span>
      </label>
    }
  </div>
}

pub view StyleSwitch() {
  <div class="segmented" role="group" aria-label="Wording">
    for style in Style.all {
      <button
        class="small"
        aria-pressed={style == studio.style}
        on.click={studio.choose_style(style)}
      >
        {style.label}
      </button>
    }
  </div>
}

view Paragraphs(passage: Passage) {
  <h3>{passage.title}</h3>
  for at, line in passage.lines key at {
    <p class="line">
      if not line.rounds.is_empty() { <b>"{line.rounds}: "</b> }
      <Words words={line.words}/>
    </p>
  }
}

// A pattern for one size has no lists, and so nothing to mark.
view Words(words: Prose) {
  live chosen = studio.design.index_among_ticked(studio.size_index)

  for at, span in prose.spans(words, @chosen) key at {
    if span.is_marked { <mark>{span.text}</mark> } else { {span.text} }
  }
}

view Key() {
  live used = studio.chart.stitches()

  <ul class="key" aria-label="Key">
    for stitch in @used {
      <li>
        <span class="sample"><Glyph stitch={stitch}/></span>
        <span><b>"{stitch.abbreviation} "</b>{stitch.method()}</span>
      </li>
    }
    <li><span class="sample repeat"></span>"Repeats around the hat"</li>
  </ul>
}
