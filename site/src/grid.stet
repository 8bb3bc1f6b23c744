// Draws a chart as knitters read one: from the bottom up, and each round from right to left.
import ./chart { Chart, Section }
import ./editing { Cursor }
import ./glyph { Glyph }
import ./stitch { Stitch }

// `note` draws what goes beside a round. A chart that's only for reading has no cursor, but
// may have a round that's `marked`.
pub view ChartGrid(
  chart: Chart,
  cursor: Cursor? = none,
  marked: Size? = none,
  note: view(Size),
  on.pick: Cursor,
  ...div,
) {
  live widths = Widths {
    before: chart.rounds.map(round => round.before.size).max() else 0,
    repeat: chart.rounds.map(round => round.repeat.size).max() else 0,
    after: chart.rounds.map(round => round.after.size).max() else 0,
  }

  <div
    class="chart"
    role="grid"
    aria-label="Chart"
    style.--columns={@widths.before + @widths.repeat + @widths.after}
    ...
  >
    for section in Section.all.reversed() {
      (first, end) = chart.span_of(section)
      if first == end { continue }
      <div class="band band-{section.name}" role="rowgroup" aria-label={section.label}>
        <div class="band-name" aria-hidden="true"><span>{section.label}</span></div>
        <div class="rounds">
          for at in reverse first..end {
            own_cursor = if cursor?.round == at { cursor } else { none }
            <div
              class="round"
              class.current={own_cursor is not none}
              class.marked={marked == at}
              role="row"
            >
              <Cells
                chart={chart}
                at={at}
                widths={@widths}
                cursor={own_cursor}
                on.pick={on.pick(Cursor { round: at, cell: value })}
              />
              <div class="round-number" role="rowheader">"{at + 1}"</div>
              <div class="note" role="gridcell">note(at)</div>
            </div>
          }
        </div>
      </div>
    }
  </div>
}

// Each part of a round gets the room of the widest, so that the repeats line up.
data Widths { before: Size, repeat: Size, after: Size }

view Cells(chart: Chart, at: Size, widths: Widths, cursor: Cursor?, on.pick: Size) {
  round = chart.rounds.get(at) else return
  (above, below) = (repeat_width(chart, at + 1), repeat_width(chart, at - 1))
  ends_in_repeat = round.after.is_empty() and cursor?.is_past_repeat != true

  // A click that misses the cells goes to the end of the round.
  <div class="cells" role="presentation" on.click={on.pick(round.size())}>
    <div class="part edge" style.width="{widths.before}em">
      for cell, stitch in round.before key cell {
        <Cell round={at} cell={cell} stitch={stitch} cursor={cursor} on.pick={on.pick(cell)}/>
      }
    </div>
    <div class="part repeat" style.width="{widths.repeat}em">
      for index, stitch in round.repeat key index {
        cell = round.before.size + index
        <Cell
          round={at}
          cell={cell}
          stitch={stitch}
          cursor={cursor}
          on.pick={on.pick(cell)}
          class.first={index == 0}
          class.last={index == round.repeat.size - 1}
          class.top={index >= above}
          class.bottom={index >= below}
        />
      }
      if ends_in_repeat and cursor is some(here) { <End cursor={here} cell={round.size()}/> }
    </div>
    <div class="part edge" style.width="{widths.after}em">
      for index, stitch in round.after key index {
        cell = round.repeat_end() + index
        <Cell round={at} cell={cell} stitch={stitch} cursor={cursor} on.pick={on.pick(cell)}/>
      }
      if not ends_in_repeat and cursor is some(here) { <End cursor={here} cell={round.size()}/> }
    </div>
  </div>
}

fn repeat_width(chart: Chart, at: Int) -> Size { chart.rounds.get(at)?.repeat.size else 0 }

view Cell(round: Size, cell: Size, stitch: Stitch, cursor: Cursor?, on.pick, ...div) {
  <div
    class="cell"
    id={if cursor?.cell == cell { "cursor" } else { none }}
    role="gridcell"
    aria-label="Round {round + 1}, stitch {cell + 1}"
    aria-description={stitch.words}
    on.click={
      event.stop_propagation()
      on.pick()
    }
    ...
  >
    <Glyph stitch={stitch}/>
  </div>
}

// The empty place where a round's next stitch goes.
view End(cursor: Cursor, cell: Size) {
  <div
    class="next"
    id={if cursor.cell == cell { "cursor" } else { none }}
    role="gridcell"
    aria-label="End of round {cursor.round + 1}"
  >
    <span aria-hidden="true">"+"</span>
  </div>
}
