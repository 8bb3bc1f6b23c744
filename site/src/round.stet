// One round of the chart: a section that repeats around the hat, and any stitches on either side of
// it that are worked just once.
import ./count { Count }
import ./stitch { Stitch, made_by, used_by }

pub data Round { before: List<Stitch> = [], repeat: List<Stitch> = [], after: List<Stitch> = [] }

// Every stitch that's knitted in this round, in order. The claims about counts and about the
// written instructions are all measured against this.
pub spec fn Round.worked(self, repeats: Size) -> [Stitch] {
  @before + @repeat.repeat(repeats) + @after
}

// The stitches that a size knits. This is kept apart from `worked`, which checks it.
pub fn Round.stitches(self, repeats: Size) -> List<Stitch> {
  claim result == @worked(repeats)

  @before + @repeat.repeat(repeats) + @after
}

// Two rounds can have their brackets in different places, and still be knitted alike.
pub fn Round.is_worked_like(self, other: Round, repeats: Size) -> Bool {
  claim result == (@worked(repeats) == other.worked(repeats))

  self == other or @stitches(repeats) == other.stitches(repeats)
}

// The round's cells in the chart, where the repeat is drawn once.
pub fn Round.cells(self) -> List<Stitch> { @before + @repeat + @after }

pub fn Round.size(self) -> Size { @before.size + @repeat.size + @after.size }

pub fn Round.repeat_end(self) -> Size { @before.size + @repeat.size }

// The same cells, with those from `start` up to `end` as the repeat.
pub fn Round.marked(self, start: Size, end: Size) -> Round {
  require start <= end <= @size()
  claim result.cells() == @cells() and result.repeat == @cells()[start..end]

  cells = @cells()
  Round { before: cells[..start], repeat: cells[start..end], after: cells[end..] }
}

// Leaves the round as it is if the edges would take all of it.
pub fn Round.with_edges(self, before: Size, after: Size) -> Round {
  claim result.cells() == @cells()

  if before + after < @size() { @marked(before, @size() - after) } else { self }
}

pub fn Round.set(edit self, cell: Size, stitch: Stitch) {
  require cell < @size()

  if cell < @before.size {
    @before[cell] = stitch
  } else if cell < @repeat_end() {
    @repeat[cell - @before.size] = stitch
  } else {
    @after[cell - @repeat_end()] = stitch
  }
}

// The new stitch joins the part of the one that it pushes along. At the end of a round that ends
// with its repeat, it joins that unless it `is_past_repeat`.
pub fn Round.insert(edit self, cell: Size, stitch: Stitch, is_past_repeat: Bool) {
  require cell <= @size()
  claim @cells() == (old @cells())[..cell] + [stitch] + (old @cells())[cell..]

  if cell < @before.size {
    @before.insert(cell, stitch)
  } else if cell < @repeat_end() or (@after.is_empty() and not is_past_repeat) {
    @repeat.insert(cell - @before.size, stitch)
  } else {
    @after.insert(cell - @repeat_end(), stitch)
  }
}

pub fn Round.remove(edit self, cell: Size) {
  require cell < @size()
  claim @cells() == (old @cells()).without(cell)

  _ = if cell < @before.size {
    @before.remove(cell)
  } else if cell < @repeat_end() {
    @repeat.remove(cell - @before.size)
  } else {
    @after.remove(cell - @repeat_end())
  }
}

pub fn Round.uses(self) -> Count {
  Count { per_repeat: used_by(@repeat), extra: used_by(@before) + used_by(@after) }
}

pub fn Round.makes(self) -> Count {
  Count { per_repeat: made_by(@repeat), extra: made_by(@before) + made_by(@after) }
}

// How many loops the round uses in one size.
pub fn Round.uses_in(self, repeats: Size) -> Int {
  claim result == loops_used(@worked(repeats))

  proof counts_are_exact(self, repeats)
  @uses().at(repeats)
}

// How many loops the round makes in one size.
pub fn Round.makes_in(self, repeats: Size) -> Int {
  claim result == loops_made(@worked(repeats))

  proof counts_are_exact(self, repeats)
  @makes().at(repeats)
}

pub spec fn loops_used(stitches: [Stitch]) -> Int { stitches.sum(stitch => Int(stitch.uses)) }

pub spec fn loops_made(stitches: [Stitch]) -> Int { stitches.sum(stitch => Int(stitch.makes)) }

// A round's counts are what you'd get by knitting it and counting the loops.
pub proof fn counts_are_exact(round: Round, repeats: Size) {
  claim round.uses().at(repeats) == loops_used(round.worked(repeats))
  claim round.makes().at(repeats) == loops_made(round.worked(repeats))
}

// A round is saved as it's typed, with brackets around its repeat, as in "k[kkpp]k".
pub fn Round.symbols(self) -> Text { "{spell(@before)}[{spell(@repeat)}]{spell(@after)}" }

pub fn Round.from_symbols(symbols: Str) -> Round? {
  (before, some(rest)) = symbols.cut('[') else return none
  (repeat, some(after)) = rest.cut(']') else return none
  Round { before: try read_all(before), repeat: try read_all(repeat), after: try read_all(after) }
}

pub Round is StandIn {
  fn stand_in(self) -> Text { @symbols() }

  fn from_stand_in(take symbols: Text) -> Round? { Round.from_symbols(symbols) }
}

fn spell(stitches: [Stitch]) -> Text { stitches.map(stitch => Text(stitch.symbol)).join("") }

fn read_all(symbols: Str) -> List<Stitch>? {
  var stitches = List<Stitch>()
  for symbol in symbols.chars { stitches.push(try Stitch.from_symbol("{symbol}")) }
  stitches
}
