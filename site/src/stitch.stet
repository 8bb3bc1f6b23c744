// The stitches that a cell of the chart can hold.

// A stitch `uses` some loops from the left needle and `makes` some on the right one. `symbol` is
// the key that types it.
pub table Stitch | symbol: Str | uses: Size | makes: Size | abbreviation: Str | words: Str {
  knit           | "k"         | 1          | 1           | "k"               | "knit"
  purl           | "p"         | 1          | 1           | "p"               | "purl"
  contrast       | "c"         | 1          | 1           | "k CC"            | "knit in contrast color"
  twisted        | "t"         | 1          | 1           | "k tbl"           | "knit through the back loop"
  over           | "o"         | 0          | 1           | "yo"              | "yarn over"
  make_one       | "m"         | 0          | 1           | "M1"              | "make one"
  kfb            | "v"         | 1          | 2           | "kfb"             | "knit front and back"
  k2tog          | "/"         | 2          | 1           | "k2tog"           | "knit two together"
  ssk            | "\\"        | 2          | 1           | "ssk"             | "slip slip knit"
  cdd            | "a"         | 3          | 1           | "cdd"             | "center double decrease"
}

pub fn Stitch.from_symbol(symbol: Str) -> Stitch? {
  Stitch.all.first_where(stitch => stitch.symbol == symbol)
}

pub fn used_by(stitches: [Stitch]) -> Int { stitches.sum(stitch => Int(stitch.uses)) }

pub fn made_by(stitches: [Stitch]) -> Int { stitches.sum(stitch => Int(stitch.makes)) }

test "each stitch has a key of its own" {
  for stitch in Stitch.all { expect Stitch.from_symbol(stitch.symbol) == stitch }
  expect Stitch.from_symbol("x") is none
}
