// The stitches that a cell of the chart can hold.

// A stitch `uses` some loops from the left needle and `makes` some on the right one. `symbol` is
// the key that types it.
pub table Stitch | symbol: Str | uses: Size | makes: Size | abbreviation: Str | words: Str {
  knit           | "k"         | 1          | 1           | "k"               | "knit"
  purl           | "p"         | 1          | 1           | "p"               | "purl"
  contrast       | "c"         | 1          | 1           | "k CC"            | "knit in contrast color"
  twisted        | "t"         | 1          | 1           | "k tbl"           | "knit through the back loop"
  over           | "o"         | 0          | 1           | "yo"              | "yarn over"
  make_one       | "m"         | 0          | 1           | "M1"              | "make one"
  kfb            | "v"         | 1          | 2           | "kfb"             | "knit front and back"
  k2tog          | "/"         | 2          | 1           | "k2tog"           | "knit two together"
  ssk            | "\\"        | 2          | 1           | "ssk"             | "slip slip knit"
  cdd            | "a"         | 3          | 1           | "cdd"             | "center double decrease"
}

// How to work the stitch, for the chart's key.
pub fn Stitch.method(self) -> Str {
  match self {
    :make_one => "make one: lift the bar between two stitches, and knit into its back"
    :kfb => "knit into the front and the back of one stitch"
    :ssk => "slip two knitwise, one at a time, and knit them together through the back"
    :cdd => "center double decrease: slip two together knitwise, knit one, pass both over"
    else => @words
  }
}

pub fn Stitch.from_symbol(symbol: Str) -> Stitch? {
  Stitch.all.first_where(stitch => stitch.symbol == symbol)
}

pub fn used_by(stitches: [Stitch]) -> Int { stitches.sum(stitch => Int(stitch.uses)) }

pub fn made_by(stitches: [Stitch]) -> Int { stitches.sum(stitch => Int(stitch.makes)) }

test "each stitch has a key of its own" {
  for stitch in Stitch.all { expect Stitch.from_symbol(stitch.symbol) == stitch }
  expect Stitch.from_symbol("x") is none
}
