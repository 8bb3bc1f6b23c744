// A whole chart, from the brim up. Its body is the band of rounds that repeats to give a larger hat
// its height. The brim below that and the crown above it are worked once.
import ./round { Round }
import ./stitch { Stitch }

pub table Section | label: Str {
  brim            | "Brim"
  body            | "Body"
  crown           | "Crown"
}

pub data Chart { rounds: List<Round>, body_start: Size, body_end: Size }
  where rounds.size >= 1 and body_start <= body_end <= rounds.size

// How many times one size works the repeat around the hat, and the body up it.
pub data Repeats { around: Times, up: Times }
pub type Times = Size where it >= 1

// Every round that's knitted for a size, in order, with all of its stitches.
pub spec fn Chart.worked(self, repeats: Repeats) -> [[Stitch]] {
  rounds = @rounds.map(round => round.worked(repeats.around))
  rounds[..@body_start] + rounds[@body_start..@body_end].repeat(repeats.up) + rounds[@body_end..]
}

// The chart's rounds as they're knitted, with the body worked `up` times.
pub fn Chart.in_order(self, up: Times) -> List<Round> {
  claim every around: Times {
    result.map(round => round.worked(around)) == @worked(Repeats { around, up })
  }

  prove every around: Times {
    is_alike_repeated(@rounds[@body_start..@body_end], around, up)
  } by {
    repeats_alike(@rounds[@body_start..@body_end], around, up)
  }

  @rounds[..@body_start] + @rounds[@body_start..@body_end].repeat(up) + @rounds[@body_end..]
}

spec fn is_alike_repeated(body: [Round], around: Size, times: Size) -> Bool {
  body.repeat(times).map(round => round.worked(around))
    == body.map(round => round.worked(around)).repeat(times)
}

proof fn repeats_alike(body: [Round], around: Size, times: Size) {
  claim is_alike_repeated(body, around, times)

  if times > 0 { repeats_alike(body, around, times - 1) }
}

// Whether two charts' hats are the same, stitch for stitch, for their first `count` rounds.
pub fn Chart.starts_like(self, other: Chart, repeats: Repeats, count: Size) -> Bool {
  claim result == (@worked(repeats).first_items(count) == other.worked(repeats).first_items(count))

  (ours, theirs) = (@in_order(repeats.up), other.in_order(repeats.up))
  compared = min(count, ours.size)
  if compared != min(count, theirs.size) { return false }
  for at in 0..compared {
    if not ours[at].is_worked_like(theirs[at], repeats.around) { return false }
  }

  true
}

pub fn Chart.has_body(self) -> Bool { @body_start < @body_end }

pub fn Chart.has_crown(self) -> Bool { @body_end < @rounds.size }

pub fn Chart.top(self) -> read Round { @rounds[@rounds.size - 1] }

// The kinds of stitch that a key has to explain.
pub fn Chart.stitches(self) -> List<Stitch> {
  claim every stitch: Stitch {
    result.has(stitch) == any round in @rounds { round.cells().has(stitch) }
  }

  Stitch.all.filter(stitch => @rounds.any(round => round.cells().has(stitch)))
}

pub fn Chart.section_of(self, round: Int) -> Section {
  if round < @body_start { :brim } else if round < @body_end { :body } else { :crown }
}

// Where a section starts and ends among the rounds.
pub fn Chart.span_of(self, section: Section) -> (Size, Size) {
  claim every round in 0..@rounds.size {
    (result.0 <= round < result.1) == (@section_of(round) == section)
  }

  match section {
    :brim => (0, @body_start)
    :body => (@body_start, @body_end)
    :crown => (@body_end, @rounds.size)
  }
}

// Builds a chart that's written in the source, with spaces between its rounds.
pub fn Chart.of(brim: Str = "", body: Str = "", crown: Str = "") -> Chart {
  (low, middle, high) = (read_rounds(brim), read_rounds(body), read_rounds(crown))
  Chart { rounds: low + middle + high, body_start: low.size, body_end: low.size + middle.size }
}

fn read_rounds(text: Str) -> List<Round> {
  text.words().list().map(symbols => Round.from_symbols(symbols) else panic("not a round"))
}
