// Picks how many times to work the repeat and the body, so that one chart fits each head.
import ./chart { Chart, Repeats, Times }
import ./count { Count }
import ./round { Round, counts_are_exact, loops_made, loops_used }

pub type Inches = Decimal(2)
pub type Length = Inches where 1 <= it <= 30
pub type PerInch = Inches where 2 <= it <= 20

// How much smaller than the head a hat should be, in percent, so that it stays on.
pub type Ease = Int where 0 <= it <= 15

pub data Gauge { stitches: PerInch, rounds: PerInch }

// `head` is measured around, and `height` is the wanted length from the brim's edge to the top.
// A pattern for several sizes has those that are ticked.
pub data HeadSize { name: Text, head: Length, height: Length, is_ticked: Bool = true }

// The hat that a size gets. Its circumference is that of the cast-on edge, which holds it on.
pub data Fit { repeats: Repeats, stitches: Int, rounds: Int, circumference: Inches, height: Inches }

// Aims are counted in millionths of a stitch or round, so that nothing is rounded before choosing.
const million = 1_000_000

// Returns none if the first round has nothing in its repeat to cast on.
pub fn fit(chart: Chart, gauge: Gauge, ease: Ease, size: HeadSize) -> Fit? {
  spec first = chart.rounds[0]
  spec stitches_wanted = size.head.units * (100 - ease) * gauge.stitches.units
  spec rounds_wanted = size.height.units * 100 * gauge.rounds.units
  claim (result is none) == (loops_used(first.repeat) == 0)
  claim if result is some(hat) {
    hat.stitches == loops_used(first.worked(hat.repeats.around))
      and hat.rounds == chart.worked(hat.repeats).size
      and measures(hat.circumference, hat.stitches, gauge.stitches)
      and measures(hat.height, hat.rounds, gauge.rounds)
  }

  // No other number of whole repeats comes closer, around or up.
  claim if result is some(hat) {
    every other: Times {
      miss(hat.stitches, stitches_wanted) <= miss(loops_used(first.worked(other)), stitches_wanted)
    }
  }

  claim if result is some(hat) {
    every other: Repeats {
      miss(hat.rounds, rounds_wanted) <= miss(chart.worked(other).size, rounds_wanted)
    }
  }

  // A tie goes to the larger hat.
  claim if result is some(hat) {
    every other: Times {
      stitches = loops_used(first.worked(other))
      stitches <= hat.stitches
        or miss(hat.stitches, stitches_wanted) < miss(stitches, stitches_wanted)
    }
  }

  claim if result is some(hat) {
    every other: Repeats {
      rounds = chart.worked(other).size
      rounds <= hat.rounds or miss(hat.rounds, rounds_wanted) < miss(rounds, rounds_wanted)
    }
  }

  // A hat is never more than half a repeat tighter than was asked for.
  claim if result is some(hat) {
    2 * (stitches_wanted - millionths(hat.stitches)) <= millionths(loops_used(first.repeat))
  }

  (cast_on, length) = (chart.rounds[0].uses(), round_count(chart))
  if cast_on.per_repeat == 0 { return none }

  around = nearest(cast_on, size.head.units * (100 - ease) * gauge.stitches.units)
  up = nearest(length, size.height.units * 100 * gauge.rounds.units)
  (stitches, rounds) = (cast_on.at(around), length.at(up))
  proof counts_are_exact(first, around)
  prove every other: Times { loops_used(first.worked(other)) == cast_on.at(other) } by {
    counts_are_exact(first, other)
  }

  prove every other: Repeats { chart.worked(other).size == length.at(other.up) }
  Fit {
    repeats: Repeats { around, up },
    stitches,
    rounds,
    circumference: measure(stitches, gauge.stitches),
    height: measure(rounds, gauge.rounds),
  }
}

fn round_count(chart: Chart) -> Count {
  body = chart.body_end - chart.body_start
  Count { per_repeat: body, extra: chart.rounds.size - body }
}

// An aim is in hundredths of an inch, times a percentage, times hundredths of a stitch per inch.
// The claims don't use `million`, so that they'd catch a slip in it.
spec fn millionths(count: Int) -> Int { count * 100 * 100 * 100 }

spec fn miss(count: Int, aim: Int) -> Int { (millionths(count) - aim).abs() }

// The number of repeats that comes closest to the aim. A tie goes to the larger hat.
fn nearest(count: Count, aim: Int) -> Times {
  require count.per_repeat >= 0
  claim every other: Times {
    miss(count.at(result), aim) <= miss(count.per_repeat * other + count.extra, aim)
  }

  claim count.per_repeat == 0 or 2 * (aim - count.at(result) * million) < count.per_repeat * million

  if count.per_repeat == 0 { return 1 }
  step = count.per_repeat * million
  max(1, (aim - count.extra * million + step / 2).floor_div(step))
}

// Whether `length` is the count divided by the gauge, to the nearest hundredth of an inch, with
// halves going up.
spec fn measures(length: Inches, count: Int, per_inch: PerInch) -> Bool {
  -per_inch.units < 2 * (length.units * per_inch.units - count * 10_000) <= per_inch.units
}

fn measure(count: Int, per_inch: PerInch) -> Inches {
  claim measures(result, count, per_inch)

  Inches.units((count * 20_000 + per_inch.units).floor_div(2 * per_inch.units))
}

// Whether the body narrows from the cast-on, and is `width` around where it's narrowest.
pub spec fn narrows_to(chart: Chart, gauge: Gauge, hat: Fit, width: Inches) -> Bool {
  (body, around) = (chart.rounds[chart.body_start..chart.body_end], hat.repeats.around)
  any round in body {
    made = loops_made(round.worked(around))
    made < hat.stitches
      and measures(width, made, gauge.stitches)
      and every other in body { made <= loops_made(other.worked(around)) }
  }
}

// Returns none if there's no body, or none of its rounds makes fewer stitches than were cast on.
pub fn narrowed_body(chart: Chart, gauge: Gauge, hat: Fit) -> Inches? {
  claim every width: Inches { (result == width) == narrows_to(chart, gauge, hat, width) }

  fewest = try fewest_made(chart.rounds[chart.body_start..chart.body_end], hat.repeats.around)
  if fewest < hat.stitches { measure(fewest, gauge.stitches) } else { none }
}

// Whether the brim is narrower than the cast-on and all of a body, and is `width` around where it's
// narrowest.
pub spec fn pinches_to(chart: Chart, gauge: Gauge, hat: Fit, width: Inches) -> Bool {
  (brim, around) = (chart.rounds[..chart.body_start], hat.repeats.around)
  body = chart.rounds[chart.body_start..chart.body_end]
  body.size > 0 and any round in brim {
    made = loops_made(round.worked(around))
    made < hat.stitches
      and measures(width, made, gauge.stitches)
      and (every other in brim { made <= loops_made(other.worked(around)) })
      and every other in body { made < loops_made(other.worked(around)) }
  }
}

// A hat with no body isn't measured, since its brim may be all there is, right up to the top.
pub fn pinched_brim(chart: Chart, gauge: Gauge, hat: Fit) -> Inches? {
  claim every width: Inches { (result == width) == pinches_to(chart, gauge, hat, width) }

  brim = try fewest_made(chart.rounds[..chart.body_start], hat.repeats.around)
  body = try fewest_made(chart.rounds[chart.body_start..chart.body_end], hat.repeats.around)
  if brim < hat.stitches and brim < body { measure(brim, gauge.stitches) } else { none }
}

fn fewest_made(rounds: [Round], around: Size) -> Int? {
  claim (result is none) == rounds.is_empty()
  claim if result is some(fewest) {
    (any round in rounds { fewest == loops_made(round.worked(around)) })
      and every round in rounds { fewest <= loops_made(round.worked(around)) }
  }

  rounds.map(round => round.makes_in(around)).min()
}

pub type Centimeters = Decimal(1)

pub fn centimeters(length: Inches) -> Centimeters {
  // An inch is 25.4 millimeters, and this is within half of one.
  claim 2 * (result.units * 1000 - length.units * 254).abs() <= 1000

  Centimeters.units((length.units * 254 + 500).floor_div(1000))
}

// A wide repeat leaves few circumferences to choose from, so even the nearest may be a poor fit.
pub type Snugness = tight | good | loose

pub spec fn is_too_tight(circumference: Inches, head: Length) -> Bool {
  5 * (head.units - circumference.units) > head.units
}

pub spec fn is_too_loose(circumference: Inches, head: Length) -> Bool {
  20 * (circumference.units - head.units) > head.units
}

pub spec fn is_too_tall(height: Inches, wanted: Length) -> Bool {
  10 * (height.units - wanted.units) > wanted.units
}

pub spec fn is_too_short(height: Inches, wanted: Length) -> Bool {
  20 * (wanted.units - height.units) > 3 * wanted.units
}

pub fn snugness(circumference: Inches, head: Length) -> Snugness {
  claim (result == :tight) == is_too_tight(circumference, head)
  claim (result == :loose) == is_too_loose(circumference, head)

  if circumference.units * 100 < head.units * 80 {
    :tight
  } else if circumference.units * 100 > head.units * 105 {
    :loose
  } else {
    :good
  }
}
