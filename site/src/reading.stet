// What a round's printed words mean to a knitter. None of this runs: it's what the words that
// writing.stet and instructions.stet print are proved against, so it shares nothing with them.
import ./round { loops_made, loops_used }
import ./stitch { Stitch }

// The stitches that a knitter works from text such as "k1, [k2, (yo, ssk) twice] 8 times".
pub spec fn follow(text: [u8]) -> [Stitch] {
  decreases text.size

  if text.size == 0 { return [] }
  if text.starts_with(", ") { return follow(text[2..]) }
  if text[0] == '[' or text[0] == '(' {
    (inside, some(rest)) = text[1..].cut(closer(text[0])) else return []
    count = rest.cut(',').0
    return follow(inside).repeat(times_in(count)) + follow(rest[count.size..])
  }

  clause = text.cut(',').0
  if clause.size == 0 { [] } else { follow_clause(clause) + follow(text[clause.size..]) }
}

pub spec fn closer(opener: u8) -> u8 {
  if opener == '[' { ']' } else { ')' }
}

// Reads one clause, such as "k3 tbl" or "yarn over twice".
pub spec fn follow_clause(clause: [u8]) -> [Stitch] {
  if clause.starts_with("yo") { return named(:over, clause[2..]) }
  if clause.starts_with("yarn over") { return named(:over, clause[9..]) }
  if clause.starts_with("M1") { return named(:make_one, clause[2..]) }
  if clause.starts_with("make one") { return named(:make_one, clause[8..]) }
  if clause.starts_with("kfb") { return named(:kfb, clause[3..]) }
  if clause.starts_with("knit front and back") { return named(:kfb, clause[19..]) }
  if clause.starts_with("k2tog") { return named(:k2tog, clause[5..]) }
  if clause.starts_with("knit two together") { return named(:k2tog, clause[17..]) }
  if clause.starts_with("ssk") { return named(:ssk, clause[3..]) }
  if clause.starts_with("slip slip knit") { return named(:ssk, clause[14..]) }
  if clause.starts_with("cdd") { return named(:cdd, clause[3..]) }
  if clause.starts_with("center double decrease") { return named(:cdd, clause[22..]) }
  if clause.starts_with("knit ") { return knits(clause[5..]) }
  if clause.starts_with("purl ") { return [Stitch.purl].repeat(number(clause[5..])) }
  if clause.starts_with("k") { return knits(clause[1..]) }
  if clause.starts_with("p") { return [Stitch.purl].repeat(number(clause[1..])) }
  []
}

spec fn named(stitch: Stitch, count: [u8]) -> [Stitch] { [stitch].repeat(times_in(count)) }

spec fn knits(text: [u8]) -> [Stitch] {
  (count, some(manner)) = text.cut(' ') else return [Stitch.knit].repeat(number(text))
  if manner == "CC" or manner == "in contrast color" {
    return [Stitch.contrast].repeat(number(count))
  }

  if manner == "tbl" or manner == "through the back loop" {
    return [Stitch.twisted].repeat(number(count))
  }

  []
}

// Reads what follows a stitch or a bracket: nothing, " twice" or " 3 times".
pub spec fn times_in(text: [u8]) -> Int {
  claim result >= 0

  if text.size == 0 { return 1 }
  if text == " twice" { return 2 }
  if text[0] == ' ' and text[1..].cut(' ').1 == some("times") {
    number(text[1..].cut(' ').0)
  } else {
    0
  }
}

pub spec fn number(text: [u8]) -> Int { max(0, parsed_int(text) else 0) }

// Whether a sentence asks for one size's round, out of those of all the sizes, and then says how
// many stitches there are if, and only if, that number has changed in any of them.
pub spec fn asks_for(sentence: [u8], rounds: [[Stitch]], size: Int) -> Bool {
  count = stitch_count(rounds.map(round => loops_made(round)), size)
  ending = if every round in rounds { loops_made(round) == loops_used(round) } {
    ".".bytes
  } else if rounds.size == 1 {
    ". (" + count + ")"
  } else {
    ". You have " + count + "."
  }

  sentence.ends_with(ending) and means(sentence[..sentence.size - ending.size], rounds[size])
}

// One size's count, as it's read in a list, or alone if all the sizes share it.
pub spec fn stitch_count(counts: [Int], size: Int) -> [u8] {
  count = counts[size]
  if any other in counts { other != count } { return signed_decimal(count) + " stitches" }
  decimal_with_commas(count) + if count == 1 { " stitch".bytes } else { " stitches".bytes }
}

pub spec fn names_rounds(label: [u8], first: Int, last: Int) -> Bool {
  if first == last { return label == "Round " + signed_decimal(first) }
  first < last and label == "Rounds " + signed_decimal(first) + "–" + signed_decimal(last)
}

// Whether the text asks for these stitches, both by itself and with more clauses after it.
pub spec fn means(text: [u8], stitches: [Stitch]) -> Bool {
  opaque
  every more: List<u8> {
    if can_extend(text, more) { follow(text + more) == stitches + follow(more) }
  }
}

// The limit is only there because `every` goes over the lists that a program could hold.
spec fn can_extend(text: [u8], more: [u8]) -> Bool {
  can_come_next(more) and text.size + more.size <= Size.max_items()
}

spec fn can_come_next(more: [u8]) -> Bool { more.size == 0 or more.starts_with(", ") }

// The rest of this file shows how texts that mean something are put together. Plain text has no
// commas or brackets.
pub spec fn is_plain(text: [u8]) -> Bool {
  every byte in text {
    byte != ',' and byte != '(' and byte != ')' and byte != '[' and byte != ']'
  }
}

pub proof fn counted_reads(count: Size) {
  claim follow_clause("k{count}") == [Stitch.knit].repeat(count)
  claim follow_clause("knit {count}") == [Stitch.knit].repeat(count)
  claim follow_clause("p{count}") == [Stitch.purl].repeat(count)
  claim follow_clause("purl {count}") == [Stitch.purl].repeat(count)
  claim follow_clause("k{count} CC") == [Stitch.contrast].repeat(count)
  claim follow_clause("knit {count} in contrast color") == [Stitch.contrast].repeat(count)
  claim follow_clause("k{count} tbl") == [Stitch.twisted].repeat(count)
  claim follow_clause("knit {count} through the back loop") == [Stitch.twisted].repeat(count)

  cut_join(signed_decimal(count), ' ', "CC")
  cut_join(signed_decimal(count), ' ', "in contrast color")
  cut_join(signed_decimal(count), ' ', "tbl")
  cut_join(signed_decimal(count), ' ', "through the back loop")
  prove follow_clause("k{count} tbl") == knits("{count} tbl")
  prove follow_clause("knit {count} through the back loop")
    == knits("{count} through the back loop")
}

pub proof fn named_reads(stitch: Stitch, count: [u8]) {
  claim if stitch is not :knit | :purl | :contrast | :twisted {
    follow_clause(stitch.abbreviation.bytes + count) == [stitch].repeat(times_in(count))
      and follow_clause(stitch.words.bytes + count) == [stitch].repeat(times_in(count))
  }

  prove follow_clause("yarn over" + count) == named(:over, count)
  prove follow_clause("make one" + count) == named(:make_one, count)
  prove follow_clause("knit front and back" + count) == named(:kfb, count)
  prove follow_clause("knit two together" + count) == named(:k2tog, count)
  prove follow_clause("slip slip knit" + count) == named(:ssk, count)
  prove follow_clause("center double decrease" + count) == named(:cdd, count)
}

proof fn clause_reads(clause: [u8], more: [u8]) {
  require clause.size > 0 and is_plain(clause) and can_come_next(more)
  claim follow(clause + more) == follow_clause(clause) + follow(more)

  prove (clause + more).cut(',').0 == clause
}

proof fn bracket_reads(opener: u8, inside: [u8], count: [u8], more: [u8]) {
  require opener == '[' or opener == '('
  require not inside.has(closer(opener)) and is_plain(count) and can_come_next(more)
  claim follow([opener] + inside + [closer(opener)] + count + more)
    == follow(inside).repeat(times_in(count)) + follow(more)

  cut_join(inside, closer(opener), count + more)
  if more.size > 0 { cut_join(count, ',', more[1..]) }
  prove (count + more).cut(',').0 == count
  prove ([opener] + inside + [closer(opener)] + count + more)[1..]
    == inside + [closer(opener)] + (count + more)
}

pub proof fn means_alone(text: [u8], stitches: [Stitch]) {
  require means(text, stitches) and text.size <= Size.max_items()
  claim follow(text) == stitches

  means_before(text, stitches, [])
}

proof fn means_before(text: [u8], stitches: [Stitch], more: [u8]) {
  require means(text, stitches) and can_extend(text, more) and more.size <= Size.max_items()
  claim follow(text + more) == stitches + follow(more)
}

pub proof fn clause_means(clause: [u8]) {
  require clause.size > 0 and is_plain(clause)
  claim means(clause, follow_clause(clause))

  prove every more: List<u8> {
    if can_come_next(more) {
      follow(clause + more) == follow_clause(clause) + follow(more)
    }
  } by {
    clause_reads(clause, more)
  }
}

pub proof fn bracket_means(opener: u8, inside: [u8], stitches: [Stitch], count: [u8]) {
  require opener == '[' or opener == '('
  require means(inside, stitches) and not inside.has(closer(opener)) and is_plain(count)

  spec text = [opener] + inside + [closer(opener)] + count
  claim means(text, stitches.repeat(times_in(count)))

  prove every more: List<u8> {
    if can_extend(text, more) {
      follow(text + more) == stitches.repeat(times_in(count)) + follow(more)
    }
  } by {
    bracket_reads(opener, inside, count, more)
  }
}

pub proof fn list_means(first: [u8], firsts: [Stitch], second: [u8], seconds: [Stitch]) {
  require means(first, firsts) and means(second, seconds)
  claim means(first + ", " + second, firsts + seconds)
  claim if first.size == 0 or second.size == 0 { means(first + second, firsts + seconds) }

  prove every more: List<u8> {
    if can_extend(first + ", " + second, more) {
      follow(first + ", " + second + more) == firsts + seconds + follow(more)
    }
  } by {
    // The first is read with the second after it.
    means_before(first, firsts, ", " + second + more)

    // Then the second is read with whatever follows both.
    means_before(second, seconds, more)
  }
}
