// A knitter for the tests, who is given only the printed words. She shares no code with the writer.
import ./stitch { Stitch }

// The stitches that a round's instructions ask for.
pub fn follow_round(text: Str) -> List<Stitch> {
  var stitches = List<Stitch>(), depth = 0, start = 0
  for at, byte in text.bytes {
    if byte is '(' | '[' { depth += 1 }
    if byte is ')' | ']' { depth -= 1 }
    if byte == ',' and depth == 0 {
      stitches.append(follow_clause(text[start..at]))
      start = at + 2
    }
  }

  if start < text.size { stitches.append(follow_clause(text[start..])) }
  stitches
}

fn follow_clause(clause: Str) -> List<Stitch> {
  if clause.strip_suffix(" twice") is some(what) { return follow_clause(what).repeat(2) }
  if clause.strip_suffix(" times") is some(rest) and rest.cut_last(' ') is (what, some(times)) {
    return follow_clause(what).repeat(number(times))
  }

  if clause[0] is '(' | '[' { return follow_round(clause[1..clause.size - 1]) }
  match clause {
    "yo" | "yarn over" => [:over]
    "M1" | "make one" => [:make_one]
    "kfb" | "knit front and back" => [:kfb]
    "k2tog" | "knit two together" => [:k2tog]
    "ssk" | "slip slip knit" => [:ssk]
    "cdd" | "center double decrease" => [:cdd]
    else => follow_counted(clause.replace("knit ", "k").replace("purl ", "p"))
  }
}

fn follow_counted(clause: Str) -> List<Stitch> {
  (count, manner) = clause[1..].cut(' ')
  stitch: Stitch = match (clause[0], manner else "") {
    ('k', "") => :knit
    ('p', "") => :purl
    ('k', "CC" | "in contrast color") => :contrast
    ('k', "tbl" | "through the back loop") => :twisted
    else => panic("the knitter doesn't understand {clause}")
  }

  List.filled(number(count), stitch)
}

fn number(text: Str) -> Int {
  text.replace(",", "").to_int() else panic("{text} isn't a number")
}

// The text as she reads it for one size out of so many, taking its figure from each list. A list is
// a figure with more of them after it in parentheses. She stops the test at one that's too short or
// too long, or that needn't have been a list.
pub fn in_size(text: Str, size: Int, sizes: Int) -> Text {
  (start, some(rest)) = text.cut_text(" (") else return text
  (inside, after) = rest.cut(')')
  first = start.bytes.size - start.bytes.reversed().skip(0, figure_bytes)
  if first == start.size or not inside.split_text(", ").list().all(part => is_figure(part)) {
    return "{start} ({in_size(rest, size, sizes)}"
  }

  figures = [start[first..]] + inside.split_text(", ").list()
  expect figures.size == sizes and figures.any(figure => figure != figures[0])
  "{start[..first]}{figures[size]}{in_size(after else "", size, sizes)}"
}

const figure_bytes = ascii_set("0123456789.")

fn is_figure(text: Str) -> Bool {
  text.size > 0 and text.bytes.skip(0, figure_bytes) == text.size
}

// The number that comes after some words.
pub fn count_in(sentence: Str, words: Str) -> Int {
  number((sentence.cut_text(words).1 else panic("no {words} in {sentence}")).cut(' ').0)
}

// Every round of the hat that some instructions describe. She keeps count as she goes, and stops
// the test if a number is wrong or missing, or a round doesn't use up what's on her needles.
pub fn follow_pattern(text: Str) -> List<List<Stitch>> {
  (hat, told, changed) = follow_lines(text, " (")
  expect told == changed
  hat
}

// The hat of each size in a pattern for several. They're all told the count just when it has
// changed for any of them.
pub fn follow_sizes(text: Str, sizes: Int) -> List<List<List<Stitch>>> {
  knitted = List.filled_by(sizes, size => {
    follow_lines(text.lines().map(line => in_size(line, size, sizes)).join("\n"), " You have ")
  })

  for at, is_told in knitted[0].1 { expect is_told == knitted.any(each => each.2[at]) }
  knitted.map(each => each.0)
}

// Returns the hat, and for each round's line, whether it gave the count and whether that had
// changed.
fn follow_lines(text: Str, before_count: Str) -> (List<List<Stitch>>, List<Bool>, List<Bool>) {
  var told = List<Bool>(), changed = List<Bool>()
  var hat = List<List<Stitch>>(), numbered = List<List<Stitch>>(), on_needles = 0
  for line in text.lines() {
    words = line.words().list()
    if line.starts_with("Cast on ") {
      on_needles = number(words[2])
    } else if line.starts_with("Round") {
      (first, last) = read_range(words[1].replace(":", ""))
      expect first == numbered.size + 1
      (written, new_count) = (line.cut_text(": ").1 else "").cut('.')
      had = on_needles
      for _ in first..=last {
        numbered.push(follow_round(written))
        knit(edit hat, edit on_needles, follow_round(written))
      }

      if new_count != "" {
        expect count_in(new_count else "", before_count) == on_needles
      }

      told.push(new_count != "")
      changed.push(on_needles != had)
    } else if line.starts_with("Work ") {
      (first, last) = read_range(words[2])
      for round in numbered[first - 1..last].repeat(number(words[6]) - 1) {
        knit(edit hat, edit on_needles, round)
      }
    } else if line.starts_with("Cut the yarn") {
      expect number(words[8]) == on_needles
    }
  }

  (hat, told, changed)
}

pub fn knit(edit hat: List<List<Stitch>>, edit on_needles: Int, round: [Stitch]) {
  expect round.sum(stitch => loops(stitch).0) == on_needles
  on_needles = round.sum(stitch => loops(stitch).1)
  hat.push(round)
}

// How many loops a stitch takes off one needle, and how many it puts on the other.
table loops(stitch: Stitch) -> (Int, Int) {
  :over or :make_one => (0, 1)
  :kfb               => (1, 2)
  :k2tog or :ssk     => (2, 1)
  :cdd               => (3, 1)
  else               => (1, 1)
}

fn read_range(text: Str) -> (Int, Int) {
  (first, last) = text.cut_text("–")
  (number(first), number(last else first))
}
