// Prints a shortened round. The claims here say what a knitter reads in each piece of the text.
import ./reading {
  bracket_means, clause_means, follow, follow_clause, is_plain, list_means, means, times_in,
}
import ./round { Round }
import ./runs { Run, expand_runs }
import ./stitch { Stitch }
import ./wording { Phrase, Wording, expand, shorten }

// A beginner may want every word, where an old hand reads "k2tog" faster.
pub table Style | label: Str {
  abbreviated   | "Abbreviated"
  spelled_out   | "Spelled out"
}

pub fn round_text(round: Round, around: Size, style: Style) -> Text {
  claim follow(result) == round.worked(around)

  wording_text(shorten(round, around), style)
}

pub fn wording_text(wording: Wording, style: Style) -> Text {
  claim follow(result) == wording.expanded()

  before = phrases_text(wording.before, style)
  repeat = repeat_text(wording.repeat, wording.times, style)
  after = phrases_text(wording.after, style)
  spec repeated = expand(wording.repeat).repeat(wording.times)
  proof list_means(before, expand(wording.before), repeat, repeated)
  start = listed(before, repeat)
  proof list_means(start, expand(wording.before) + repeated, after, expand(wording.after))
  text = listed(start, after)
  proof reading.means_alone(text, wording.expanded())
  text
}

fn repeat_text(phrases: [Phrase], times: Size, style: Style) -> Text {
  claim means(result, expand(phrases).repeat(times))

  if phrases.is_empty() { return "" }
  (inside, count) = (phrases_text(phrases, style), times_text(times))
  proof bracket_means('[', inside, expand(phrases), " " + count)
  "[{inside}] {count}"
}

fn phrases_text(phrases: [Phrase], style: Style) -> Text {
  claim means(result, expand(phrases)) and not result.bytes.has(']')

  var text = ""
  for at, phrase in phrases {
    next = phrase_text(phrase, style)
    proof list_means(
      text,
      expand(phrases[..at]),
      next,
      expand_runs(phrase.items).repeat(phrase.times),
    )
    proof expand_next(phrases, at)
    text = listed(text, next)
  }

  text
}

proof fn expand_next(phrases: [Phrase], at: Int) {
  require 0 <= at < phrases.size
  claim expand(phrases[..at + 1])
    == expand(phrases[..at]) + expand_runs(phrases[at].items).repeat(phrases[at].times)

  expand_repeated(phrases[at].items, phrases[at].times)
}

proof fn expand_repeated(runs: [Run<Stitch>], times: Size) {
  claim expand_runs(runs.repeat(times)) == expand_runs(runs).repeat(times)

  if times > 0 { expand_repeated(runs, times - 1) }
}

fn phrase_text(phrase: Phrase, style: Style) -> Text {
  claim means(result, expand_runs(phrase.items).repeat(phrase.times)) and not result.bytes.has(']')

  inside = runs_text(phrase.items, style)
  if phrase.times == 1 { return inside }
  count = times_text(phrase.times)
  proof bracket_means('(', inside, expand_runs(phrase.items), " " + count)
  "({inside}) {count}"
}

fn runs_text(runs: [Run<Stitch>], style: Style) -> Text {
  claim means(result, expand_runs(runs)) and not result.bytes.has(')') and not result.bytes.has(']')

  var text = ""
  for at, run in runs {
    next = run_text(run, style)
    proof clause_means(next)
    proof list_means(text, expand_runs(runs[..at]), next, follow_clause(next))
    text = listed(text, next)
  }

  text
}

// Joins two pieces with a comma, unless one is empty.
fn listed(first: Str, second: Str) -> Text {
  if first.is_empty() or second.is_empty() { "{first}{second}" } else { "{first}, {second}" }
}

fn run_text(run: Run<Stitch>, style: Style) -> Text {
  claim result.size > 0 and is_plain(result)
  claim follow_clause(result) == [run.item].repeat(run.count)

  (knit, purl, in_contrast, twisted, name) = match style {
    :abbreviated => ("k", "p", "CC", "tbl", run.item.abbreviation)
    :spelled_out => ("knit ", "purl ", "in contrast color", "through the back loop", run.item.words)
  }

  match run.item {
    :knit => "{knit}{run.count}"
    :purl => "{purl}{run.count}"
    :contrast => "{knit}{run.count} {in_contrast}"
    :twisted => "{knit}{run.count} {twisted}"
    else => if run.count == 1 { name } else { "{name} {times_text(run.count)}" }
  }
}

fn times_text(times: Size) -> Text {
  claim is_plain(result) and times_in(" " + result) == times

  if times == 2 { "twice" } else { "{times} times" }
}
