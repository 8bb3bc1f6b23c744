// Prints a shortened round. The claims here say what a knitter reads in each piece of the text.
// Where a function takes a list of things, it has one for each size, and they differ only in their
// figures.
import ./prose { Piece, Prose, as_read, numerals, shared }
import ./reading {
  bracket_means, clause_means, follow, follow_clause, is_plain, list_means, means, times_in,
}
import ./round { Round }
import ./runs { Run, expand_runs }
import ./stitch { Stitch }
import ./wording { Phrase, Wording, are_alike, are_like_phrases, are_like_runs, expand, shorten }

// A beginner may want every word, where an old hand reads "k2tog" faster.
pub table Style | label: Str {
  abbreviated   | "Abbreviated"
  spelled_out   | "Spelled out"
}

pub fn round_text(round: Round, around: Size, style: Style) -> Text {
  claim follow(result) == round.worked(around)

  text = prose.for_size(wording_text([shorten(round, around)], style), 0)
  proof reading.means_alone(text, round.worked(around))
  text
}

pub fn wording_text(wordings: [Wording], style: Style) -> Prose {
  proved require wordings.size >= 1 and are_alike(wordings)
  claim every size, wording in wordings { means(as_read(result, size), wording.expanded()) }

  before = phrases_text(wordings.map(wording => wording.before), style)
  times = wordings.map(wording => wording.times)
  repeat = repeat_text(wordings.map(wording => wording.repeat), times, style)
  after = phrases_text(wordings.map(wording => wording.after), style)
  spec first = before
  start = listed(before, repeat)
  spec second = start
  text = listed(start, after)
  prove every size, wording in wordings { means(as_read(text, size), wording.expanded()) } by {
    spec repeated = expand(wording.repeat).repeat(wording.times)
    list_means(as_read(first, size), expand(wording.before), as_read(repeat, size), repeated)
    list_means(
      as_read(second, size),
      expand(wording.before) + repeated,
      as_read(after, size),
      expand(wording.after),
    )
  }

  text
}

fn repeat_text(repeats: [List<Phrase>], times: [Size], style: Style) -> Prose {
  proved require times.size == repeats.size >= 1
  proved require every phrases in repeats { are_like_phrases(phrases, repeats[0]) }
  claim every size, phrases in repeats {
    means(as_read(result, size), expand(phrases).repeat(times[size]))
  }

  if repeats[0].is_empty() { return [] }
  (inside, count) = (phrases_text(repeats, style), times_text(times))
  text = bracketed("[", inside, "]", count)
  prove every size, phrases in repeats {
    means(as_read(text, size), expand(phrases).repeat(times[size]))
  } by {
    bracket_means('[', as_read(inside, size), expand(phrases), as_read(count, size))
  }

  text
}

fn phrases_text(lists: [List<Phrase>], style: Style) -> Prose {
  proved require lists.size >= 1 and every phrases in lists { are_like_phrases(phrases, lists[0]) }
  claim every size, phrases in lists {
    means(as_read(result, size), expand(phrases)) and not as_read(result, size).has(']')
  }

  var text = Prose()
  for at in 0..lists[0].size {
    invariant every size, phrases in lists {
      means(as_read(text, size), expand(phrases[..at])) and not as_read(text, size).has(']')
    }

    next = phrase_text(lists.map(phrases => phrases[at]), style)
    spec earlier = text
    text = listed(text, next)
    prove every size, phrases in lists {
      means(as_read(text, size), expand(phrases[..at + 1]))
    } by {
      spec stitches = expand_runs(phrases[at].items).repeat(phrases[at].times)
      list_means(as_read(earlier, size), expand(phrases[..at]), as_read(next, size), stitches)
      expand_next(phrases, at)
    }
  }

  text
}

proof fn expand_next(phrases: [Phrase], at: Int) {
  require 0 <= at < phrases.size
  claim expand(phrases[..at + 1])
    == expand(phrases[..at]) + expand_runs(phrases[at].items).repeat(phrases[at].times)

  expand_repeated(phrases[at].items, phrases[at].times)
}

proof fn expand_repeated(runs: [Run<Stitch>], times: Size) {
  claim expand_runs(runs.repeat(times)) == expand_runs(runs).repeat(times)

  if times > 0 { expand_repeated(runs, times - 1) }
}

fn phrase_text(phrases: [Phrase], style: Style) -> Prose {
  proved require phrases.size >= 1
  proved require every phrase in phrases { are_like_runs(phrase.items, phrases[0].items) }
  claim every size, phrase in phrases {
    means(as_read(result, size), expand_runs(phrase.items).repeat(phrase.times))
      and not as_read(result, size).has(']')
  }

  inside = runs_text(phrases.map(phrase => phrase.items), style)
  if phrases.all(phrase => phrase.times == 1) { return inside }
  count = times_text(phrases.map(phrase => phrase.times))
  text = bracketed("(", inside, ")", count)
  prove every size, phrase in phrases {
    means(as_read(text, size), expand_runs(phrase.items).repeat(phrase.times))
  } by {
    bracket_means('(', as_read(inside, size), expand_runs(phrase.items), as_read(count, size))
  }

  text
}

fn runs_text(lists: [List<Run<Stitch>>], style: Style) -> Prose {
  proved require lists.size >= 1 and every runs in lists { are_like_runs(runs, lists[0]) }
  claim every size, runs in lists {
    own = as_read(result, size)
    means(own, expand_runs(runs)) and not own.has(')') and not own.has(']')
  }

  var text = Prose()
  for at, run in lists[0] {
    invariant every size, runs in lists {
      own = as_read(text, size)
      means(own, expand_runs(runs[..at])) and not own.has(')') and not own.has(']')
    }

    next = run_text(run.item, lists.map(runs => runs[at].count), style)
    spec earlier = text
    text = listed(text, next)
    prove every size, runs in lists { means(as_read(text, size), expand_runs(runs[..at + 1])) } by {
      spec clause = as_read(next, size)
      clause_means(clause)
      list_means(as_read(earlier, size), expand_runs(runs[..at]), clause, follow_clause(clause))
    }
  }

  text
}

fn bracketed(opener: Str, inside: [Piece], closer: Str, count: [Piece]) -> Prose {
  claim every size: Int {
    as_read(result, size)
      == opener.bytes + as_read(inside, size) + closer.bytes + as_read(count, size)
  }

  shared(opener) + inside + shared(closer) + count
}

// Joins two pieces with a comma, unless one is empty.
fn listed(take first: Prose, second: [Piece]) -> Prose {
  if not first.is_empty() and not second.is_empty() { first += shared(", ") }
  first += second
  first
}

fn run_text(stitch: Stitch, counts: [Size], style: Style) -> Prose {
  proved require counts.size >= 1
  claim every size, count in counts {
    own = as_read(result, size)
    own.size > 0 and is_plain(own) and follow_clause(own) == [stitch].repeat(count)
  }

  (knit, purl, in_contrast, twisted, name) = match style {
    :abbreviated => ("k", "p", " CC", " tbl", stitch.abbreviation)
    :spelled_out => ("knit ", "purl ", " in contrast color", " through the back loop", stitch.words)
  }

  text = match stitch {
    :knit => counted(knit, counts, "")
    :purl => counted(purl, counts, "")
    :contrast => counted(knit, counts, in_contrast)
    :twisted => counted(knit, counts, twisted)
    else => if counts.all(count => count == 1) {
      shared(name)
    } else {
      shared(name) + times_text(counts)
    }
  }

  prove every size, count in counts {
    follow_clause(as_read(text, size)) == [stitch].repeat(count)
  } by {
    reading.counted_reads(count)
    reading.named_reads(stitch, as_read(times_text(counts), size))
    reading.named_reads(stitch, "")
  }

  text
}

fn counted(verb: Str, counts: [Size], manner: Str) -> Prose {
  proved require counts.size >= 1
  claim every size, count in counts { as_read(result, size) == "{verb}{count}{manner}" }

  shared(verb) + numerals(counts) + shared(manner)
}

// What follows a stitch or a bracket, from the space before it.
fn times_text(times: [Size]) -> Prose {
  proved require times.size >= 1
  claim every size, count in times {
    is_plain(as_read(result, size)) and times_in(as_read(result, size)) == count
  }

  if times.all(count => count == 2) { return shared(" twice") }
  shared(" ") + numerals(times) + shared(" times")
}
