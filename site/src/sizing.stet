// Picks how many times to work the repeat and the body for each head, and measures the hat that
// comes of that. Whether it's a good fit is for warnings.stet to say.
import ./chart { Chart, Repeats, Times }
import ./count { Count }
import ./round { counts_are_exact, loops_used }

pub type Inches = Decimal(2)
pub type Length = Inches where 1 <= it <= 30
pub type PerInch = Inches where 2 <= it <= 20

// How much smaller than the head a hat should be, in percent, so that it stays on.
pub type Ease = Int where 0 <= it <= 15

pub data Gauge { stitches: PerInch, rounds: PerInch }

// `head` is measured around, and `height` is the wanted length from the brim's edge to the top.
// A pattern for several sizes has those that are ticked.
pub data HeadSize { name: Text, head: Length, height: Length, is_ticked: Bool = true }

// The hat that a size gets. Its circumference is that of the cast-on edge, which holds it on.
pub data Fit { repeats: Repeats, stitches: Int, rounds: Int, circumference: Inches, height: Inches }

// Aims are counted in millionths of a stitch or round, so that nothing is rounded before choosing.
const million = 1_000_000

// Returns none if the first round has nothing in its repeat to cast on.
pub fn fit(chart: Chart, gauge: Gauge, ease: Ease, size: HeadSize) -> Fit? {
  spec first = chart.rounds[0]
  spec stitches_wanted = size.head.units * (100 - ease) * gauge.stitches.units
  spec rounds_wanted = size.height.units * 100 * gauge.rounds.units
  claim (result is none) == (loops_used(first.repeat) == 0)
  claim if result is some(hat) {
    hat.stitches == loops_used(first.worked(hat.repeats.around))
      and hat.rounds == chart.worked(hat.repeats).size
      and measures(hat.circumference, hat.stitches, gauge.stitches)
      and measures(hat.height, hat.rounds, gauge.rounds)
  }

  // No other number of whole repeats comes closer, around or up.
  claim if result is some(hat) {
    every other: Times {
      miss(hat.stitches, stitches_wanted) <= miss(loops_used(first.worked(other)), stitches_wanted)
    }
  }

  claim if result is some(hat) {
    every other: Repeats {
      miss(hat.rounds, rounds_wanted) <= miss(chart.worked(other).size, rounds_wanted)
    }
  }

  // A tie goes to the larger hat.
  claim if result is some(hat) {
    every other: Times {
      stitches = loops_used(first.worked(other))
      stitches <= hat.stitches
        or miss(hat.stitches, stitches_wanted) < miss(stitches, stitches_wanted)
    }
  }

  claim if result is some(hat) {
    every other: Repeats {
      rounds = chart.worked(other).size
      rounds <= hat.rounds or miss(hat.rounds, rounds_wanted) < miss(rounds, rounds_wanted)
    }
  }

  // A hat is never more than half a repeat tighter than was asked for.
  claim if result is some(hat) {
    2 * (stitches_wanted - millionths(hat.stitches)) <= millionths(loops_used(first.repeat))
  }

  (cast_on, length) = (chart.rounds[0].uses(), round_count(chart))
  if cast_on.per_repeat == 0 { return none }

  around = nearest(cast_on, size.head.units * (100 - ease) * gauge.stitches.units)
  up = nearest(length, size.height.units * 100 * gauge.rounds.units)
  (stitches, rounds) = (cast_on.at(around), length.at(up))
  proof counts_are_exact(first, around)
  prove every other: Times { loops_used(first.worked(other)) == cast_on.at(other) } by {
    counts_are_exact(first, other)
  }

  prove every other: Repeats { chart.worked(other).size == length.at(other.up) }
  Fit {
    repeats: Repeats { around, up },
    stitches,
    rounds,
    circumference: measure(stitches, gauge.stitches),
    height: measure(rounds, gauge.rounds),
  }
}

fn round_count(chart: Chart) -> Count {
  body = chart.body_end - chart.body_start
  Count { per_repeat: body, extra: chart.rounds.size - body }
}

// An aim is in hundredths of an inch, times a percentage, times hundredths of a stitch per inch.
// The claims don't use `million`, so that they'd catch a slip in it.
spec fn millionths(count: Int) -> Int { count * 100 * 100 * 100 }

spec fn miss(count: Int, aim: Int) -> Int { (millionths(count) - aim).abs() }

// The number of repeats that comes closest to the aim. A tie goes to the larger hat.
fn nearest(count: Count, aim: Int) -> Times {
  require count.per_repeat >= 0
  claim every other: Times {
    miss(count.at(result), aim) <= miss(count.per_repeat * other + count.extra, aim)
  }

  claim count.per_repeat == 0 or 2 * (aim - count.at(result) * million) < count.per_repeat * million

  if count.per_repeat == 0 { return 1 }
  step = count.per_repeat * million
  max(1, (aim - count.extra * million + step / 2).floor_div(step))
}

// Whether `length` is the count divided by the gauge, to the nearest hundredth of an inch, with
// halves going up.
pub spec fn measures(length: Inches, count: Int, per_inch: PerInch) -> Bool {
  -per_inch.units < 2 * (length.units * per_inch.units - count * 10_000) <= per_inch.units
}

pub fn measure(count: Int, per_inch: PerInch) -> Inches {
  claim measures(result, count, per_inch)

  Inches.units((count * 20_000 + per_inch.units).floor_div(2 * per_inch.units))
}

pub type Centimeters = Decimal(1)

pub fn centimeters(length: Inches) -> Centimeters {
  // An inch is 25.4 millimeters, and this is within half of one.
  claim 2 * (result.units * 1000 - length.units * 254).abs() <= 1000

  Centimeters.units((length.units * 254 + 500).floor_div(1000))
}

// Writes 8.50 as 8.5, and 10.00 as 10.
pub fn trimmed(number: Inches) -> Text {
  text = "{number}"
  text.strip_suffix(".00") else text.strip_suffix("0") else text
}
