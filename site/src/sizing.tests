const gauge = Gauge { stitches: 7.5, rounds: 10 }

fn fit_of(chart: Chart, head: Length, height: Length = 4, ease: Ease = 10) -> Fit {
  fit(chart, gauge, ease, HeadSize { name: "", head, height }) else panic("no fit")
}

test "a size gets the nearest whole repeats, with its edge stitches counted once" {
  chart = Chart.of(brim: "k[kkkkkk]k", body: "k[kkkkkk]k k[pppppp]k k[kkkkkk]k", crown: "k[aa]k")

  // Nine inches are 67.5 stitches, which is between 62 and 68. Forty rounds are between 38 and 41.
  expect fit_of(chart, 10) == Fit {
    repeats: Repeats { around: 11, up: 13 },
    stitches: 68,
    rounds: 41,
    circumference: 9.07,
    height: 4.1,
  }
}

test "a tie goes to the larger hat" {
  // Eight inches are 60 stitches, which is halfway between 56 and 64.
  expect fit_of(Chart.of(body: "[kkkkkkkk]"), 8, ease: 0).stitches == 64
}

test "the cast-on is what the first round uses, and not what it makes" {
  expect fit_of(Chart.of(brim: "[vv]"), 8, ease: 0).repeats.around == 30
}

test "even the smallest head gets one whole repeat" {
  hat = fit_of(Chart.of(body: "[{"k".repeat(30)}] ".repeat(25)), 1, height: 1)
  expect hat.repeats == Repeats { around: 1, up: 1 }
}

test "a chart with no body keeps its height" {
  expect fit_of(Chart.of(brim: "[k] [k]", crown: "[k]"), 10).height == 0.3
}

test "there's no size while there's nothing to cast on" {
  size = HeadSize { name: "", head: 10, height: 4 }
  expect fit(Chart.of(body: "kk[]"), gauge, 10, size) is none
  expect fit(Chart.of(body: "[o]"), gauge, 10, size) is none
}

test "a measurement loses only the zeros that say nothing" {
  expect [trimmed(10), trimmed(8.5), trimmed(12.75), trimmed(4.09), trimmed(0.3)].join(" ")
    == "10 8.5 12.75 4.09 0.3"
  for units in 0..=10_000 {
    expect Inches.read(trimmed(Inches.units(units))) == Inches.units(units)
  }
}
