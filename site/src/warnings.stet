// What's wrong with the hat that a size gets. The table, the picture and the pattern all ask here.
import ./design { Design }
import ./round { counts_are_exact, loops_made }
import ./sizing { Fit, HeadSize, Inches }

pub type Warning =
  | too_tight
  | too_loose
  | brim_too_tight(width: Inches)
  | body_too_tight(width: Inches)
  | too_tall
  | too_short

pub spec fn is_brim_too_tight(design: Design, size: HeadSize, fit: Fit, width: Inches) -> Bool {
  sizing.pinches_to(design.chart, design.gauge, fit, width)
    and sizing.is_too_tight(width, size.head)
}

pub spec fn is_body_too_tight(design: Design, size: HeadSize, fit: Fit, width: Inches) -> Bool {
  sizing.narrows_to(design.chart, design.gauge, fit, width)
    and sizing.is_too_tight(width, size.head)
}

// A size is good when it has none. They're in the order that they're shown.
pub fn for_size(design: Design, size: HeadSize, fit: Fit) -> List<Warning> {
  claim result.has(:too_tight) == sizing.is_too_tight(fit.circumference, size.head)
  claim result.has(:too_loose) == sizing.is_too_loose(fit.circumference, size.head)
  claim result.has(:too_tall) == sizing.is_too_tall(fit.height, size.height)
  claim result.has(:too_short) == sizing.is_too_short(fit.height, size.height)
  claim every width: Inches {
    result.has(:brim_too_tight(width)) == is_brim_too_tight(design, size, fit, width)
  }

  claim every width: Inches {
    result.has(:body_too_tight(width)) == is_body_too_tight(design, size, fit, width)
  }

  var found = List<Warning>()
  match sizing.snugness(fit.circumference, size.head) {
    :tight => found.push(:too_tight)
    :loose => found.push(:too_loose)
    :good => {}
  }

  if sizing.pinched_brim(design.chart, design.gauge, fit) is some(width) {
    if sizing.snugness(width, size.head) == :tight { found.push(:brim_too_tight(width)) }
  }

  if sizing.narrowed_body(design.chart, design.gauge, fit) is some(width) {
    if sizing.snugness(width, size.head) == :tight { found.push(:body_too_tight(width)) }
  }

  if fit.height.units * 100 > size.height.units * 110 {
    found.push(:too_tall)
  } else if fit.height.units * 100 < size.height.units * 85 {
    found.push(:too_short)
  }

  found
}

// In a hat that's called good, no round of the body is under four fifths of the head, and the
// rounds don't come to over eleven tenths of the wanted height, give or take half a hundredth of an
// inch.
pub proof fn good_hats_are_safe(design: Design, size: HeadSize, fit: Fit) {
  require design.fit(size) == fit and for_size(design, size, fit).is_empty()

  spec chart = design.chart
  spec across = design.gauge.stitches.units
  spec up = design.gauge.rounds.units
  claim every round in chart.rounds[chart.body_start..chart.body_end] {
    5 * (20_000 * loops_made(round.worked(fit.repeats.around)) + across)
      >= 8 * size.head.units * across
  }

  claim 10 * (20_000 * chart.worked(fit.repeats).size - up) < 22 * size.height.units * up

  // No round of the body is narrower than this width, which isn't too tight.
  spec narrowed = sizing.narrowed_body(chart, design.gauge, fit)
  spec width = narrowed else fit.circumference
  prove narrowed is none or sizing.narrows_to(chart, design.gauge, fit, width)
  prove not sizing.is_too_tight(width, size.head)
  prove 10 * width.units * across >= 8 * size.head.units * across
  prove every round in chart.rounds[chart.body_start..chart.body_end] {
    2 * width.units * across <= 20_000 * loops_made(round.worked(fit.repeats.around)) + across
  } by {
    counts_are_exact(round, fit.repeats.around)
  }

  prove 20 * fit.height.units * up <= 22 * size.height.units * up
}

// Nor is any round of its brim, if a body comes after that.
pub proof fn good_brims_go_on(design: Design, size: HeadSize, fit: Fit) {
  require design.fit(size) == fit and for_size(design, size, fit).is_empty()
  require design.chart.has_body()

  spec chart = design.chart
  spec across = design.gauge.stitches.units
  claim every round in chart.rounds[..chart.body_start] {
    5 * (20_000 * loops_made(round.worked(fit.repeats.around)) + across)
      >= 8 * size.head.units * across
  }

  // A round of the brim is as wide as the cast-on, as a round of the body, or as the brim's pinch.
  good_hats_are_safe(design, size, fit)
  spec pinched = sizing.pinched_brim(chart, design.gauge, fit)
  spec width = pinched else fit.circumference
  prove not sizing.is_too_tight(width, size.head)
  prove 10 * width.units * across >= 8 * size.head.units * across
  prove every round in chart.rounds[..chart.body_start] {
    made = loops_made(round.worked(fit.repeats.around))
    2 * width.units * across <= 20_000 * made + across
      or any other in chart.rounds[chart.body_start..chart.body_end] {
        loops_made(other.worked(fit.repeats.around)) <= made
      }
  }
}

pub fn Warning.label(self) -> Str {
  match self {
    :too_tight => "Too tight"
    :too_loose => "Too loose"
    :brim_too_tight(_) => "Brim too tight"
    :body_too_tight(_) => "Body too tight"
    :too_tall => "Too tall"
    :too_short => "Too short"
  }
}

// Whether the hat could hurt a baby, and not just fall off.
pub fn Warning.is_dangerous(self) -> Bool {
  self is :too_tight | :brim_too_tight(_) | :body_too_tight(_) | :too_tall
}

// The advice on a badge in the table of sizes.
pub fn Warning.tip(self) -> Str {
  match self {
    :too_tight => "Over 20% smaller than the head. Try a narrower repeat, or less stretch."
    :too_loose => "Over 5% larger than the head. Try a narrower repeat, or more stretch."
    :brim_too_tight(_) =>
      "The brim pinches in to over 20% smaller than the head. Try fewer decreases in the brim."
    :body_too_tight(_) =>
      "The body is over 20% smaller than the head. Try fewer decreases below the crown."
    :too_tall => "Over 10% taller than was wanted. Try fewer rounds in the brim, body or crown."
    :too_short => "Over 15% shorter than was wanted. Try more rounds, or a body of just a few."
  }
}

// The advice beside the hat's picture.
pub fn Warning.note(self) -> Str {
  match self {
    :too_tight =>
      "The nearest whole repeat is too tight for this head. A narrower repeat would fit better."
    :too_loose =>
      "The nearest whole repeat is too loose for this head. A narrower repeat would fit better."
    :brim_too_tight(_) => "This hat's brim pinches in too much to go on. Try fewer decreases in it."
    :body_too_tight(_) => "This hat narrows too much to go on. Try fewer decreases below the crown."
    :too_tall =>
      "This hat could slip over a baby's face. Try fewer rounds in the brim, body or crown."
    :too_short => "This hat may not stay on. Add rounds, or use a body of just a few, which repeats to the height."
  }
}
