// What each key and button does to the chart.
import ./chart { Chart, Section }
import ./round { Round }
import ./shaping
import ./stitch { Stitch }

// The cursor is on a cell, or on the empty place after a round's last one. A stitch that's typed
// there joins the repeat, unless that has been closed.
pub data Cursor { round: Size = 0, cell: Size = 0, is_past_repeat: Bool = false }

pub fn nearest_cursor(chart: Chart, round: Int, cell: Int) -> Cursor {
  at = round.clamp(0, chart.rounds.size - 1)
  Cursor { round: at, cell: cell.clamp(0, chart.rounds[at].size()) }
}

pub data Draft { chart: Chart, cursor: Cursor }
  where cursor.round < chart.rounds.size and cursor.cell <= chart.rounds[cursor.round].size()

// The chart may have changed under the cursor, as when another tab edits it.
pub fn Draft.new(chart: Chart, cursor: Cursor) -> Draft {
  nearest = nearest_cursor(chart, cursor.round, cursor.cell)
  Draft { chart, cursor: Cursor { ..nearest, is_past_repeat: cursor.is_past_repeat } }
}

pub fn Draft.round(self) -> read Round { @chart.rounds[@cursor.round] }

pub fn Draft.move_to(edit self, round: Int, cell: Int) {
  @cursor = nearest_cursor(@chart, round, cell)
}

fn Draft.set_round(edit self, round: Round, cell: Size, is_past_repeat: Bool = false) {
  require cell <= round.size()
  claim @chart == Chart { ..old @chart, rounds: @chart.rounds }
  claim @chart.rounds == (old @chart.rounds).with_item_at(old @cursor.round, round)

  var chart = @chart
  chart.rounds[@cursor.round] = round
  self = Draft { chart, cursor: Cursor { round: @cursor.round, cell, is_past_repeat } }
}

// Whether the cursor is still in its round, and every other round and section is as it was.
spec fn changes_one_round(before: Draft, after: Draft) -> Bool {
  after.cursor.round == before.cursor.round
    and after.chart.rounds == before.chart.rounds.with_item_at(before.cursor.round, after.round())
    and after.chart.body_start == before.chart.body_start
    and after.chart.body_end == before.chart.body_end
}

// Types over the cursor's cell, or adds one at the end of the round.
pub fn Draft.type_in(edit self, stitch: Stitch) {
  spec cells = (old self).round().cells()
  spec at = old @cursor.cell
  claim @round().cells() == cells[..at] + [stitch] + cells[min(at + 1, cells.size)..]
  claim changes_one_round(old self, self)

  var round = copy @round()
  if @cursor.cell < round.size() {
    round.set(@cursor.cell, stitch)
  } else {
    round.insert(@cursor.cell, stitch, @cursor.is_past_repeat)
  }

  @set_round(round, @cursor.cell + 1)
}

// Makes room at the cursor with a knit stitch.
pub fn Draft.insert_cell(edit self) {
  spec cells = (old self).round().cells()
  claim @round().cells() == cells[..old @cursor.cell] + [Stitch.knit] + cells[old @cursor.cell..]
  claim changes_one_round(old self, self)

  var round = copy @round()
  round.insert(@cursor.cell, :knit, @cursor.is_past_repeat)
  @set_round(round, @cursor.cell)
}

pub fn Draft.delete_cell(edit self) {
  spec cells = (old self).round().cells()
  spec at = old @cursor.cell
  claim @round().cells() == cells[..at] + cells[min(at + 1, cells.size)..]
  claim changes_one_round(old self, self)

  var round = copy @round()
  if @cursor.cell == round.size() { return }
  is_past_repeat = @cursor.cell >= round.repeat_end()
  round.remove(@cursor.cell)
  @set_round(round, @cursor.cell, is_past_repeat: is_past_repeat)
}

pub fn Draft.backspace(edit self) {
  // It only takes a round away if that's empty.
  claim @chart.rounds.size == old @chart.rounds.size or (old self).round().size() == 0
  claim if old @cursor.cell > 0 {
    @round().cells() == (old self).round().cells().without(old @cursor.cell - 1)
      and changes_one_round(old self, self)
  }

  if @cursor.cell > 0 {
    @move_to(@cursor.round, @cursor.cell - 1)
    @delete_cell()
  } else if @round().size() == 0 {
    @remove_round()
  }
}

pub fn Draft.start_repeat(edit self) {
  (round, start) = (@round(), @cursor.cell)

  // A repeat that would be left with nothing runs on to the end of the round.
  end = if start < round.repeat_end() { round.repeat_end() } else { round.size() }
  @set_round(round.marked(start, end), start)
}

// Ends the repeat just before the cursor, as a typed bracket does.
pub fn Draft.close_repeat(edit self) {
  (round, end) = (@round(), @cursor.cell)
  start = if round.before.size < end { round.before.size } else { 0 }
  @set_round(round.marked(start, end), end, is_past_repeat: true)
}

// Ends the repeat with the cursor's own cell.
pub fn Draft.end_repeat(edit self) {
  @move_to(@cursor.round, @cursor.cell + 1)
  @close_repeat()
}

// Gives every round as many edge stitches as this one has, if it's long enough to keep a repeat.
pub fn Draft.mark_every_round(edit self) {
  (before, after) = (@round().before.size, @round().after.size)
  rounds = @chart.rounds.map(round => round.with_edges(before, after))
  self = Draft(Chart { ..@chart, rounds }, @cursor)
}

// Puts a round above the cursor's, in the same section.
pub fn Draft.add_round(edit self, round: Round) {
  claim @round() == round and @chart.rounds.without(@cursor.round) == old @chart.rounds
  claim @cursor.round == old @cursor.round + 1
  claim every at in 0..@chart.rounds.size {
    @chart.section_of(at) == (old @chart).section_of(if at < @cursor.round { at } else { at - 1 })
  }

  (at, chart) = (@cursor.round, @chart)
  var rounds = chart.rounds
  rounds.insert(at + 1, round)
  body_start = if at < chart.body_start { chart.body_start + 1 } else { chart.body_start }
  body_end = if at < chart.body_end { chart.body_end + 1 } else { chart.body_end }
  self = Draft { chart: Chart { rounds, body_start, body_end }, cursor: Cursor { round: at + 1 } }
}

// A chart's only round is emptied instead.
pub fn Draft.remove_round(edit self) {
  spec was = old @chart
  spec removed = old @cursor.round
  claim if was.rounds.size > 1 {
    @chart.rounds == was.rounds.without(removed) and every round in 0..@chart.rounds.size {
      @chart.section_of(round) == was.section_of(if round < removed { round } else { round + 1 })
    }
  }

  (at, chart) = (@cursor.round, @chart)
  if chart.rounds.size == 1 { return @set_round(Round {}, 0) }

  var rounds = chart.rounds
  _ = rounds.remove(at)
  body_start = if at < chart.body_start { chart.body_start - 1 } else { chart.body_start }
  body_end = if at < chart.body_end { chart.body_end - 1 } else { chart.body_end }
  shorter = Chart { rounds, body_start, body_end }
  self = Draft { chart: shorter, cursor: nearest_cursor(shorter, at - 1, Int.max_value()) }
}

// Moves the cursor's round to a section, along with any rounds that lie in between.
pub fn Draft.set_section(edit self, section: Section) {
  claim @chart.section_of(@cursor.round) == section and @chart.rounds == old @chart.rounds

  (at, start, end) = (@cursor.round, @chart.body_start, @chart.body_end)
  (body_start, body_end) = match section {
    :brim => (max(start, at + 1), max(end, at + 1))
    :body => if start == end { (at, at + 1) } else { (min(start, at), max(end, at + 1)) }
    :crown => (min(start, at), min(end, at))
  }

  @chart = Chart { rounds: @chart.rounds, body_start, body_end }
}

// Fills a round with knit stitches, until it uses what the one below makes.
pub fn Draft.fill_round(edit self, at: Int) {
  if not (1 <= at < @chart.rounds.size) { return }
  round = shaping.filled(@chart.rounds[at], @chart.rounds[at - 1].makes())
  @move_to(at, 0)
  @set_round(round, round.size())
}

pub fn Draft.add_crown(edit self) {
  crown = shaping.crown(@chart.top().makes())
  self = Draft(Chart { ..@chart, rounds: @chart.rounds + crown }, @cursor)
}
