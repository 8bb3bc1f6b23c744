// Draws a chart as knitters read one: from the bottom up, and each round from right to left.
import ./chart { Chart, Section }
import ./glyph { Glyph }
import ./stitch { Stitch }

// `note` draws what goes beside a round.
pub view ChartGrid(chart: Chart, note: view(Size)) {
  live widths = Widths {
    before: chart.rounds.map(round => round.before.size).max() else 0,
    repeat: chart.rounds.map(round => round.repeat.size).max() else 0,
    after: chart.rounds.map(round => round.after.size).max() else 0,
  }

  <div class="chart" role="grid" aria-label="Chart">
    for section in Section.all.reversed() {
      (first, end) = chart.span_of(section)
      if first == end { continue }
      <div class="band band-{section.name}" role="rowgroup" aria-label={section.label}>
        <div class="band-name" aria-hidden="true"><span>{section.label}</span></div>
        <div class="rounds">
          for at in reverse first..end {
            <div class="round" role="row">
              <Cells chart={chart} at={at} widths={@widths}/>
              <div class="round-number" role="rowheader">"{at + 1}"</div>
              <div class="note" role="gridcell">note(at)</div>
            </div>
          }
        </div>
      </div>
    }
  </div>
}

// Each part of a round gets the room of the widest, so that the repeats line up.
data Widths { before: Size, repeat: Size, after: Size }

view Cells(chart: Chart, at: Size, widths: Widths) {
  round = chart.rounds.get(at) else return
  (above, below) = (repeat_width(chart, at + 1), repeat_width(chart, at - 1))

  <div class="cells">
    <div class="part edge" style.width="{widths.before}em">
      for index, stitch in round.before key index {
        <Cell round={at} cell={index} stitch={stitch}/>
      }
    </div>
    <div class="part repeat" style.width="{widths.repeat}em">
      for index, stitch in round.repeat key index {
        <Cell
          round={at}
          cell={round.before.size + index}
          stitch={stitch}
          class.first={index == 0}
          class.last={index == round.repeat.size - 1}
          class.top={index >= above}
          class.bottom={index >= below}
        />
      }
    </div>
    <div class="part edge" style.width="{widths.after}em">
      for index, stitch in round.after key index {
        <Cell round={at} cell={round.size() - round.after.size + index} stitch={stitch}/>
      }
    </div>
  </div>
}

fn repeat_width(chart: Chart, at: Int) -> Size { chart.rounds.get(at)?.repeat.size else 0 }

view Cell(round: Size, cell: Size, stitch: Stitch, ...div) {
  <div
    class="cell"
    role="gridcell"
    aria-label="Round {round + 1}, stitch {cell + 1}"
    aria-description={stitch.words}
    ...
  >
    <Glyph stitch={stitch}/>
  </div>
}
