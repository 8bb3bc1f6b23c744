test "a round counts its repeat apart from its edges" {
  round = Round.from_symbols("v[kk/oa]m\\") else panic("unreadable")
  expect round.uses() == Count { per_repeat: 7, extra: 3 }
  expect round.makes() == Count { per_repeat: 5, extra: 4 }
  expect (round.uses_in(8), round.makes_in(8)) == (59, 44)
}

test "a round reads back from its symbols" (round: Round) {
  expect Round.from_symbols(round.symbols()) == round
}

test "symbols that aren't a round are refused" {
  for symbols in ["", "kk", "[kk", "[kx]", "[k][k]", "]k[", "[é]"] {
    expect Round.from_symbols(symbols) is none
  }
}
