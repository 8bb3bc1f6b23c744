// What's wrong with the hat that a size gets, and the words for that. The table, the picture and
// the pattern all ask here.
import ./chart { Chart }
import ./design { Design }
import ./round { Round, loops_made }
import ./sizing { Fit, Gauge, HeadSize, Inches, Length, PerInch, measure, measures, trimmed }

pub type Warning =
  | too_tight
  | too_loose
  | brim_too_tight(width: Inches)
  | body_too_tight(width: Inches)
  | too_tall
  | too_short

// How far a hat may be from its head, or from the wanted height, and have no warning.
const max_percent_tight = 20
const max_percent_loose = 5
const max_percent_tall = 10
const max_percent_short = 15

// A size is good when it has none. They're in the order that they're shown.
pub fn for_size(design: Design, size: HeadSize, fit: Fit) -> List<Warning> {
  claim result.has(:too_tight) == is_too_tight(fit.circumference, size.head)
  claim result.has(:too_loose) == is_too_loose(fit.circumference, size.head)
  claim result.has(:too_tall) == is_too_tall(fit.height, size.height)
  claim result.has(:too_short) == is_too_short(fit.height, size.height)
  claim every width: Inches {
    result.has(:brim_too_tight(width)) == is_brim_too_tight(design, size, fit, width)
  }

  claim every width: Inches {
    result.has(:body_too_tight(width)) == is_body_too_tight(design, size, fit, width)
  }

  var found = List<Warning>()
  if is_under(fit.circumference, size.head, max_percent_tight) { found.push(:too_tight) }
  if is_over(fit.circumference, size.head, max_percent_loose) { found.push(:too_loose) }
  if narrowed_brim(design.chart, design.gauge, fit) is some(width) {
    if is_under(width, size.head, max_percent_tight) { found.push(:brim_too_tight(width)) }
  }

  if narrowed_body(design.chart, design.gauge, fit) is some(width) {
    if is_under(width, size.head, max_percent_tight) { found.push(:body_too_tight(width)) }
  }

  if is_over(fit.height, size.height, max_percent_tall) { found.push(:too_tall) }
  if is_under(fit.height, size.height, max_percent_short) { found.push(:too_short) }
  found
}

fn is_under(length: Inches, wanted: Length, percent: Int) -> Bool {
  length.units * 100 < wanted.units * (100 - percent)
}

fn is_over(length: Inches, wanted: Length, percent: Int) -> Bool {
  length.units * 100 > wanted.units * (100 + percent)
}

// A hat with no body isn't measured, since its brim may be all there is, right up to the top.
fn narrowed_brim(chart: Chart, gauge: Gauge, hat: Fit) -> Inches? {
  claim every width: Inches {
    (result == width) == brim_narrows_to(chart, gauge, hat, width)
  }

  brim = try fewest_made(chart.rounds[..chart.body_start], hat.repeats.around)
  body = try fewest_made(chart.rounds[chart.body_start..chart.body_end], hat.repeats.around)
  if brim < hat.stitches and brim < body { measure(brim, gauge.stitches) } else { none }
}

// Returns none if there's no body, or none of its rounds makes fewer stitches than were cast on.
fn narrowed_body(chart: Chart, gauge: Gauge, hat: Fit) -> Inches? {
  claim every width: Inches {
    (result == width) == body_narrows_to(chart, gauge, hat, width)
  }

  fewest = try fewest_made(chart.rounds[chart.body_start..chart.body_end], hat.repeats.around)
  if fewest < hat.stitches { measure(fewest, gauge.stitches) } else { none }
}

fn fewest_made(rounds: [Round], around: Size) -> Int? {
  claim (result is none) == rounds.is_empty()
  claim if result is some(fewest) {
    (any round in rounds { fewest == loops_made(round.worked(around)) })
      and every round in rounds { fewest <= loops_made(round.worked(around)) }
  }

  rounds.map(round => round.makes_in(around)).min()
}

pub fn Warning.label(self) -> Str {
  match self {
    :too_tight => "Too tight"
    :too_loose => "Too loose"
    :brim_too_tight(_) => "Brim too tight"
    :body_too_tight(_) => "Body too tight"
    :too_tall => "Too tall"
    :too_short => "Too short"
  }
}

// Whether the hat could hurt a baby, and not just fall off.
pub fn Warning.is_dangerous(self) -> Bool {
  self is :too_tight | :brim_too_tight(_) | :body_too_tight(_) | :too_tall
}

// The advice on a badge in the table of sizes.
pub fn Warning.tip(self) -> Text {
  match self {
    :too_tight =>
      "Over {max_percent_tight}% smaller than the head. Try a narrower repeat, or less stretch."
    :too_loose =>
      "Over {max_percent_loose}% larger than the head. Try a narrower repeat, or more stretch."
    :brim_too_tight(_) => "The brim pinches in to over {max_percent_tight}% smaller than the head. Try fewer decreases in the brim."
    :body_too_tight(_) => "The body is over {max_percent_tight}% smaller than the head. Try fewer decreases below the crown."
    :too_tall => "Over {max_percent_tall}% taller than was wanted. Try fewer rounds in the brim, body or crown."
    :too_short =>
      "Over {max_percent_short}% shorter than was wanted. Try more rounds, or a body of just a few."
  }
}

// The advice beside the hat's picture.
pub fn Warning.note(self) -> Str {
  match self {
    :too_tight =>
      "The nearest whole repeat is too tight for this head. A narrower repeat would fit better."
    :too_loose =>
      "The nearest whole repeat is too loose for this head. A narrower repeat would fit better."
    :brim_too_tight(_) => "This hat's brim pinches in too much to go on. Try fewer decreases in it."
    :body_too_tight(_) => "This hat narrows too much to go on. Try fewer decreases below the crown."
    :too_tall =>
      "This hat could slip over a baby's face. Try fewer rounds in the brim, body or crown."
    :too_short => "This hat may not stay on. Add rounds, or use a body of just a few, which repeats to the height."
  }
}

// The words that follow "Take care" in a pattern.
fn Warning.caution(self) -> Text {
  match self {
    :too_tight => "this hat comes out too tight for that head."
    :too_loose => "this hat comes out too loose for that head."
    :brim_too_tight(width) =>
      "this hat's brim is only {trimmed(width)} in around, too tight for that head."
    :body_too_tight(width) =>
      "this hat's body is only {trimmed(width)} in around, too tight for that head."
    :too_tall => "this hat comes out too tall for that head."
    :too_short => "this hat comes out too short for that head."
  }
}

pub fn cautions(design: Design, size: HeadSize, fit: Fit) -> List<Text> {
  claim result == due_cautions(design, size, fit)

  for_size(design, size, fit).map(warning => warning.caution())
}

// The spec functions below give the limits and the words afresh, so that they'd catch a slip above.

spec fn is_too_tight(circumference: Inches, head: Length) -> Bool {
  5 * (head.units - circumference.units) > head.units
}

spec fn is_too_loose(circumference: Inches, head: Length) -> Bool {
  20 * (circumference.units - head.units) > head.units
}

spec fn is_too_tall(height: Inches, wanted: Length) -> Bool {
  10 * (height.units - wanted.units) > wanted.units
}

spec fn is_too_short(height: Inches, wanted: Length) -> Bool {
  20 * (wanted.units - height.units) > 3 * wanted.units
}

spec fn is_brim_too_tight(design: Design, size: HeadSize, fit: Fit, width: Inches) -> Bool {
  brim_narrows_to(design.chart, design.gauge, fit, width) and is_too_tight(width, size.head)
}

spec fn is_body_too_tight(design: Design, size: HeadSize, fit: Fit, width: Inches) -> Bool {
  body_narrows_to(design.chart, design.gauge, fit, width) and is_too_tight(width, size.head)
}

// Whether the brim is narrower than the cast-on and all of a body, and is `width` around where it's
// narrowest.
spec fn brim_narrows_to(chart: Chart, gauge: Gauge, hat: Fit, width: Inches) -> Bool {
  (brim, around) = (chart.rounds[..chart.body_start], hat.repeats.around)
  body = chart.rounds[chart.body_start..chart.body_end]
  body.size > 0 and any round in brim {
    made = loops_made(round.worked(around))
    made < hat.stitches
      and measures(width, made, gauge.stitches)
      and (every other in brim { made <= loops_made(other.worked(around)) })
      and every other in body { made < loops_made(other.worked(around)) }
  }
}

// Whether the body narrows from the cast-on, and is `width` around where it's narrowest.
spec fn body_narrows_to(chart: Chart, gauge: Gauge, hat: Fit, width: Inches) -> Bool {
  (body, around) = (chart.rounds[chart.body_start..chart.body_end], hat.repeats.around)
  any round in body {
    made = loops_made(round.worked(around))
    made < hat.stitches
      and measures(width, made, gauge.stitches)
      and every other in body { made <= loops_made(other.worked(around)) }
  }
}

// All that a pattern has to say is wrong with one size, in order.
pub spec fn due_cautions(design: Design, size: HeadSize, fit: Fit) -> [Text] {
  around_caution(size, fit)
    + narrow_caution("brim", narrowed_brim(design.chart, design.gauge, fit), size)
    + narrow_caution("body", narrowed_body(design.chart, design.gauge, fit), size)
    + height_caution(size, fit)
}

spec fn around_caution(size: HeadSize, fit: Fit) -> [Text] {
  if is_too_tight(fit.circumference, size.head) {
    ["this hat comes out too tight for that head."]
  } else if is_too_loose(fit.circumference, size.head) {
    ["this hat comes out too loose for that head."]
  } else {
    []
  }
}

spec fn narrow_caution(part: Str, narrowest: Inches?, size: HeadSize) -> [Text] {
  if narrowest is some(width) and is_too_tight(width, size.head) {
    ["this hat's {part} is only {trimmed(width)} in around, too tight for that head."]
  } else {
    []
  }
}

spec fn height_caution(size: HeadSize, fit: Fit) -> [Text] {
  if is_too_tall(fit.height, size.height) {
    ["this hat comes out too tall for that head."]
  } else if is_too_short(fit.height, size.height) {
    ["this hat comes out too short for that head."]
  } else {
    []
  }
}

// The proofs below compare what's knitted with what's wanted, with no division or rounding. So they
// count lengths in halves of a hundredth of an inch, times the gauge in hundredths. Half a
// hundredth, which is all that rounding can hide, then comes to `per_inch.units`.
spec fn knitted_span(count: Int) -> Int { count * 2 * 100 * 100 }

spec fn span(length: Inches, per_inch: PerInch) -> Int { length.units * 2 * per_inch.units }

// Whether a round of so many stitches is at least four fifths of the head, but for rounding.
spec fn goes_over(head: Length, stitches: Int, per_inch: PerInch) -> Bool {
  5 * (knitted_span(stitches) + per_inch.units) >= 4 * span(head, per_inch)
}

// In a hat that's called good, every round of the body goes over the head.
pub proof fn good_bodies_go_on(design: Design, size: HeadSize, fit: Fit) {
  require design.fit(size) == fit and for_size(design, size, fit).is_empty()

  spec chart = design.chart
  spec across = design.gauge.stitches
  claim every round in chart.rounds[chart.body_start..chart.body_end] {
    goes_over(size.head, loops_made(round.worked(fit.repeats.around)), across)
  }

  // No round of the body is narrower than this width, which isn't too tight.
  spec narrowed = narrowed_body(chart, design.gauge, fit)
  spec width = narrowed else fit.circumference
  prove narrowed is none or body_narrows_to(chart, design.gauge, fit, width)
  prove not is_too_tight(width, size.head)
  prove 5 * span(width, across) >= 4 * span(size.head, across)
  prove every round in chart.rounds[chart.body_start..chart.body_end] {
    span(width, across) <= knitted_span(loops_made(round.worked(fit.repeats.around))) + across.units
  }
}

// So does every round of its brim, if a body comes after that.
pub proof fn good_brims_go_on(design: Design, size: HeadSize, fit: Fit) {
  require design.fit(size) == fit and for_size(design, size, fit).is_empty()
  require design.chart.has_body()

  spec chart = design.chart
  spec across = design.gauge.stitches
  claim every round in chart.rounds[..chart.body_start] {
    goes_over(size.head, loops_made(round.worked(fit.repeats.around)), across)
  }

  // A round of the brim is as wide as the cast-on, as a round of the body, or as its own narrowest.
  good_bodies_go_on(design, size, fit)
  spec width = narrowed_brim(chart, design.gauge, fit) else fit.circumference
  prove not is_too_tight(width, size.head)
  prove 5 * span(width, across) >= 4 * span(size.head, across)
  prove every round in chart.rounds[..chart.body_start] {
    made = loops_made(round.worked(fit.repeats.around))
    span(width, across) <= knitted_span(made) + across.units
      or any other in chart.rounds[chart.body_start..chart.body_end] {
        loops_made(other.worked(fit.repeats.around)) <= made
      }
  }
}

// Its rounds don't come to over eleven tenths of the wanted height, but for rounding.
pub proof fn good_hats_are_not_too_tall(design: Design, size: HeadSize, fit: Fit) {
  require design.fit(size) == fit and for_size(design, size, fit).is_empty()

  spec up = design.gauge.rounds
  spec rounds = design.chart.worked(fit.repeats).size
  claim 10 * (knitted_span(rounds) - up.units) < 11 * span(size.height, up)

  prove 10 * span(fit.height, up) <= 11 * span(size.height, up)
}
