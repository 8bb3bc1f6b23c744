// A knitter for the tests, who is given only the printed words. She shares no code with the writer.
import ./stitch { Stitch }

// The stitches that a round's instructions ask for.
pub fn follow_round(text: Str) -> List<Stitch> {
  var stitches = List<Stitch>(), depth = 0, start = 0
  for at, byte in text.bytes {
    if byte is '(' | '[' { depth += 1 }
    if byte is ')' | ']' { depth -= 1 }
    if byte == ',' and depth == 0 {
      stitches.append(follow_clause(text[start..at]))
      start = at + 2
    }
  }

  if start < text.size { stitches.append(follow_clause(text[start..])) }
  stitches
}

fn follow_clause(clause: Str) -> List<Stitch> {
  if clause.strip_suffix(" twice") is some(what) { return follow_clause(what).repeat(2) }
  if clause.strip_suffix(" times") is some(rest) and rest.cut_last(' ') is (what, some(times)) {
    return follow_clause(what).repeat(number(times))
  }

  if clause[0] is '(' | '[' { return follow_round(clause[1..clause.size - 1]) }
  match clause {
    "yo" | "yarn over" => [:over]
    "M1" | "make one" => [:make_one]
    "kfb" | "knit front and back" => [:kfb]
    "k2tog" | "knit two together" => [:k2tog]
    "ssk" | "slip slip knit" => [:ssk]
    "cdd" | "center double decrease" => [:cdd]
    else => follow_counted(clause.replace("knit ", "k").replace("purl ", "p"))
  }
}

fn follow_counted(clause: Str) -> List<Stitch> {
  (count, manner) = clause[1..].cut(' ')
  stitch: Stitch = match (clause[0], manner else "") {
    ('k', "") => :knit
    ('p', "") => :purl
    ('k', "CC" | "in contrast color") => :contrast
    ('k', "tbl" | "through the back loop") => :twisted
    else => panic("the knitter doesn't understand {clause}")
  }

  List.filled(number(count), stitch)
}

fn number(text: Str) -> Int { text.to_int() else panic("{text} isn't a number") }
