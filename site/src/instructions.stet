// Puts a pattern into sentences. Its rounds have the numbers that they have in the chart.
import ./chart { Chart, Section }
import ./design { Design }
import ./pattern { Batch, Pattern, expand }
import ./prose { Prose, as_read, is_shared, numerals, shared }
import ./reading { asks_for, names_rounds, stitch_count }
import ./round { loops_made, loops_used }
import ./sizing { Fit, HeadSize, trimmed }
import ./warnings
import ./writing { Style, wording_text }

// `rounds` is a label such as "Rounds 1–6", and is empty for a sentence that stands alone.
pub data Line { rounds: Text = "", words: Prose }
pub data Passage { title: Text, lines: List<Line> }

pub data Sheet { summary: List<Prose>, passages: List<Passage> }

// Returns none if the hat can't be knitted.
pub fn sheet(design: Design, sizes: [HeadSize], style: Style) -> Sheet? {
  require sizes.size >= 1

  var hats = List<Sized>()
  for size in sizes { hats.push(Sized { size, fit: try design.fit(size) }) }
  written = try pattern.write(design.chart, hats.map(hat => hat.fit.repeats))
  Sheet { summary: summary(design, hats), passages: passages(written, style) }
}

// A size's counts, warnings and own pattern don't depend on the list of sizes, so no sort changes
// them.
pub proof fn sizes_stand_alone(one: Design, other: Design, size: HeadSize, style: Style) {
  require other == Design { ..one, sizes: other.sizes }
  claim if one.fit(size) returns fit { other.fit(size) == fit }
  claim every fit: Fit {
    if warnings.for_size(one, size, fit) returns found {
      warnings.for_size(other, size, fit) == found
    }
  }

  claim if sheet(one, [size], style) returns own { sheet(other, [size], style) == own }
}

// A size, and the hat that it gets.
data Sized { size: HeadSize, fit: Fit }

// What a knitter needs to know before she starts.
fn summary(design: Design, hats: [Sized]) -> List<Prose> {
  require hats.size >= 1

  spec fact_count = if hats.size == 1 { 3 } else { 4 }
  claim result.size >= fact_count
  claim result[..fact_count - 1] == wearers(hats) + [measurements(hats)]

  // A printout goes out without the page's warnings, so it has its own, whichever size is read.
  claim every at in 0..hats.size {
    result[fact_count..].map(line => as_read(line, at))
      == due_caution_lines(design, hats).map(line => line.bytes)
  }

  (stitches_per_inch, rounds_per_inch) =
    (trimmed(design.gauge.stitches), trimmed(design.gauge.rounds))
  gauge = shared("Gauge: {stitches_per_inch} stitches and {rounds_per_inch} rounds per inch.")
  wearers(hats)
    + [measurements(hats), gauge]
    + caution_lines(design, hats).map(line => shared(line))
}

// The lines that say whom the hat is for.
fn wearers(hats: [Sized]) -> List<Prose> {
  require hats.size >= 1
  claim result.size == min(hats.size, 2)
  claim every at, hat in hats {
    (name, head) = (hat.size.name, trimmed(hat.size.head))
    if hats.size == 1 {
      as_read(result[0], at) == "Size: {name}, for a head of {head} in."
    } else {
      as_read(result[0], at) == "Sizes: {name}."
        and as_read(result[1], at) == "For a head of {head} in."
    }
  }

  heads = prose.figure(hats.map(hat => trimmed(hat.size.head)))
  if hats.size == 1 {
    return [shared("Size: {hats[0].size.name}, for a head of ") + heads + shared(" in.")]
  }

  // Even names that are all alike are listed, so that she can see how many sizes there are.
  names = prose.list(hats.map(hat => hat.size.name))
  [shared("Sizes: ") + names + shared("."), shared("For a head of ") + heads + shared(" in.")]
}

fn measurements(hats: [Sized]) -> Prose {
  require hats.size >= 1
  claim every at, hat in hats {
    (around, high) = (trimmed(hat.fit.circumference), trimmed(hat.fit.height))
    as_read(result, at) == "Finished hat: {around} in around, and {high} in high."
  }

  around = prose.figure(hats.map(hat => trimmed(hat.fit.circumference)))
  high = prose.figure(hats.map(hat => trimmed(hat.fit.height)))
  shared("Finished hat: ") + around + shared(" in around, and ") + high + shared(" in high.")
}

fn caution_lines(design: Design, hats: [Sized]) -> List<Text> {
  claim result == due_caution_lines(design, hats)

  hats.flat_map(hat => warnings.cautions(design, hat.size, hat.fit).map(words => {
    if hats.size == 1 { "Take care: {words}" } else { "Take care, {hat.size.name}: {words}" }
  }))
}

spec fn due_caution_lines(design: Design, hats: [Sized]) -> [Text] {
  hats.flat_map(hat => warnings.due_cautions(design, hat.size, hat.fit).map(words => {
    if hats.size == 1 { "Take care: {words}" } else { "Take care, {hat.size.name}: {words}" }
  }))
}

fn passages(pattern: Pattern, style: Style) -> List<Passage> {
  body_start = 1 + round_count(pattern.brim)
  crown_start = body_start + round_count(pattern.body)
  var body = lines(pattern.body, body_start, style)
  if pattern.body_times.any(times => times > 1) and not body.is_empty() {
    rounds = numbered(body_start, crown_start - body_start).lower_ascii()
    body.push(Line {
      words: shared("Work {rounds} a total of ") + numerals(pattern.body_times) + shared(" times."),
    })
  }

  sections: List<Passage> = [
    Passage { title: "Cast on", lines: [Line { words: casting_on(pattern.cast_on) }] },
    Passage { title: Section.brim.label, lines: lines(pattern.brim, 1, style) },
    Passage { title: Section.body.label, lines: body },
    Passage { title: Section.crown.label, lines: lines(pattern.crown, crown_start, style) },
    Passage { title: "Finish", lines: [Line { words: finishing(pattern.left_at_top) }] },
  ]

  sections.filter(passage => not passage.lines.is_empty())
}

pub fn casting_on(counts: [Int]) -> Prose {
  require counts.size >= 1
  claim every size in 0..counts.size {
    as_read(result, size).starts_with("Cast on " + stitch_count(counts, size) + " ")
  }

  shared("Cast on ")
    + stitches(counts)
    + shared(" loosely. Join in the round without twisting, and place a marker.")
}

pub fn finishing(counts: [Int]) -> Prose {
  require counts.size >= 1
  claim every size in 0..counts.size {
    as_read(result, size).starts_with(
      "Cut the yarn, draw it through the remaining " + stitch_count(counts, size) + ","
    )
  }

  shared("Cut the yarn, draw it through the remaining ")
    + stitches(counts)
    + shared(", and pull tight. Weave in the ends.")
}

pub fn stitches(counts: [Int]) -> Prose {
  require counts.size >= 1
  claim every size in 0..counts.size { as_read(result, size) == stitch_count(counts, size) }

  if is_shared(counts) {
    shared(counts[0].with_noun("stitch", "stitches"))
  } else {
    numerals(counts) + shared(" stitches")
  }
}

// The whole pattern as it's copied. Only abbreviated words need the key.
pub fn Sheet.text(self, design: Design, style: Style) -> Text {
  facts = @summary.map(line => prose.text(line)).join("\n")
  key = if style == :abbreviated { "\n{key_text(design.chart)}\n" } else { "" }
  "{design.name}\n{facts}\n\n{plain_text(@passages)}\n{key}"
}

fn plain_text(passages: [Passage]) -> Text {
  passages.map(passage => "{passage.title}\n{passage.lines.map(line_text).join("\n")}").join("\n\n")
}

fn key_text(chart: Chart) -> Text {
  "Key\n{chart.stitches().map(stitch => "{stitch.abbreviation}: {stitch.method()}").join("\n")}"
}

fn line_text(line: Line) -> Text {
  words = prose.text(line.words)
  if line.rounds.is_empty() { words } else { "{line.rounds}: {words}" }
}

fn lines(batches: [Batch], first_round: Int, style: Style) -> List<Line> {
  claim result.size == batches.size
  claim every at, batch in batches {
    // A batch stands for as many rounds in one size as in any other.
    first = first_round + expand(batches[..at], 0).size
    last = first_round + expand(batches[..at + 1], 0).size - 1
    names_rounds(result[at].rounds, first, last) and every size in 0..batch.wordings.size {
      asks_for(as_read(result[at].words, size), batch.expanded(), size)
    }
  }

  var found = List<Line>(), round = first_round
  for at, batch in batches {
    invariant round == first_round + expand(batches[..at], 0).size

    found.push(Line { rounds: numbered(round, batch.rounds), words: batch_words(batch, style) })
    round += batch.rounds
  }

  found
}

fn batch_words(batch: Batch, style: Style) -> Prose {
  claim every size in 0..batch.wordings.size {
    asks_for(as_read(result, size), batch.expanded(), size)
  }

  prove batch.expanded().map(round => loops_made(round)) == batch.makes
  prove batch.expanded().map(round => loops_used(round)) == batch.uses
  ending = if batch.makes == batch.uses {
    shared(".")
  } else if batch.makes.size == 1 {
    shared(". (") + stitches(batch.makes) + shared(")")
  } else {
    shared(". You have ") + stitches(batch.makes) + shared(".")
  }

  wording_text(batch.wordings, style) + ending
}

fn round_count(batches: [Batch]) -> Int { batches.sum(batch => Int(batch.rounds)) }

fn numbered(first: Int, count: Int) -> Text {
  claim if count >= 1 { names_rounds(result, first, first + count - 1) }

  if count == 1 { "Round {first}" } else { "Rounds {first}–{first + count - 1}" }
}
