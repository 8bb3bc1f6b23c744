fn draft_at(chart: Chart, round: Size, cell: Size) -> Draft { Draft(chart, Cursor { round, cell }) }

// "<" is Backspace, "x" is Delete and "+" inserts a cell.
fn typed(symbols: Str, cell: Size, keys: Str) -> Text {
  var draft = draft_at(Chart.of(body: symbols), 0, cell)
  for key in keys.chars {
    match key {
      '[' => draft.start_repeat()
      ']' => draft.close_repeat()
      '<' => draft.backspace()
      'x' => draft.delete_cell()
      '+' => draft.insert_cell()
      else => draft.type_in(Stitch.from_symbol("{key}") else panic("not a stitch"))
    }
  }

  draft.round().symbols()
}

expect typed("[]", 0, "kkpp") == "[kkpp]"
expect typed("[]", 0, "p[ko/]pp") == "p[ko/]pp"
expect typed("k[kkk]k", 0, "p[ooo]v") == "p[ooo]v"
expect typed("[kkkk]", 2, "/x") == "[kk/]"
expect typed("p[kk]p", 1, "+o") == "p[okk]p"
expect typed("p[kk]p", 3, "+o") == "p[kk]op"
expect typed("p[ko]", 3, "x<<<<") == "[]"
expect typed("[kp]", 0, "<") == "[kp]"
expect typed("[kk]pp", 3, "[") == "kkp[p]"
expect typed("pp[kk]", 1, "]") == "[p]pkk"

test "an edge stitch that's taken back and typed again is still an edge stitch" {
  expect typed("[]", 0, "kk]p<t") == "[kk]t"
  expect typed("[]", 0, "kk]<t") == "[kt]"
}

test "one round's edges can be marked on all that have room" {
  var draft = draft_at(Chart.of(body: "[pkkkpp] [pk/pp] [kkk]"), 0, 1)
  draft.start_repeat()
  draft.move_to(0, 3)
  draft.end_repeat()
  draft.mark_every_round()
  expect draft.chart == Chart.of(body: "p[kkk]pp p[k/]pp [kkk]")
}

test "removing a round leaves the others in their sections" {
  chart = Chart.of(brim: "[p]", body: "[k] [c]", crown: "[t]")
  expected = [
    Chart.of(body: "[k] [c]", crown: "[t]"),
    Chart.of(brim: "[p]", body: "[c]", crown: "[t]"),
    Chart.of(brim: "[p]", body: "[k]", crown: "[t]"),
    Chart.of(brim: "[p]", body: "[k] [c]"),
  ]

  for at, shorter in expected {
    var draft = draft_at(chart, at, 0)
    draft.remove_round()
    expect draft.chart == shorter
  }
}

test "a round that changes section takes those in between with it" {
  var draft = draft_at(Chart.of(body: "[p] [t] [k] [c] [/]"), 1, 0)
  draft.set_section(:brim)
  draft.move_to(3, 0)
  draft.set_section(:crown)
  expect draft.chart == Chart.of(brim: "[p] [t]", body: "[k]", crown: "[c] [/]")
  draft.move_to(4, 0)
  draft.set_section(:body)
  expect draft.chart == Chart.of(brim: "[p] [t]", body: "[k] [c] [/]")
}
