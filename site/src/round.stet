// One round of the chart: a section that repeats around the hat, and any stitches on either side of
// it that are worked just once.
import ./count { Count }
import ./stitch { Stitch, made_by, used_by }

pub data Round { before: List<Stitch> = [], repeat: List<Stitch> = [], after: List<Stitch> = [] }

// Every stitch that's knitted in this round, in order. The claims about counts and about the
// written instructions are all measured against this.
pub spec fn Round.worked(self, repeats: Size) -> [Stitch] {
  @before + @repeat.repeat(repeats) + @after
}

pub fn Round.uses(self) -> Count {
  Count { per_repeat: used_by(@repeat), extra: used_by(@before) + used_by(@after) }
}

pub fn Round.makes(self) -> Count {
  Count { per_repeat: made_by(@repeat), extra: made_by(@before) + made_by(@after) }
}

pub spec fn loops_used(stitches: [Stitch]) -> Int { stitches.sum(stitch => Int(stitch.uses)) }

pub spec fn loops_made(stitches: [Stitch]) -> Int { stitches.sum(stitch => Int(stitch.makes)) }

// A round's counts are what you'd get by knitting it and counting the loops.
pub proof fn counts_are_exact(round: Round, repeats: Size) {
  claim round.uses().at(repeats) == loops_used(round.worked(repeats))
  claim round.makes().at(repeats) == loops_made(round.worked(repeats))
}

// A round is saved as it's typed, with brackets around its repeat, as in "k[kkpp]k".
pub fn Round.symbols(self) -> Text { "{spell(@before)}[{spell(@repeat)}]{spell(@after)}" }

pub fn Round.from_symbols(symbols: Str) -> Round? {
  (before, some(rest)) = symbols.cut('[') else return none
  (repeat, some(after)) = rest.cut(']') else return none
  Round { before: try read_all(before), repeat: try read_all(repeat), after: try read_all(after) }
}

fn spell(stitches: [Stitch]) -> Text { stitches.map(stitch => Text(stitch.symbol)).join("") }

fn read_all(symbols: Str) -> List<Stitch>? {
  var stitches = List<Stitch>()
  for symbol in symbols.chars { stitches.push(try Stitch.from_symbol("{symbol}")) }
  stitches
}
