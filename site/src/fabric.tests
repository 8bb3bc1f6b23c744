import ./chart { Chart }
import ./sizing { Gauge }

const gauge = Gauge { stitches: 8, rounds: 10 }

fn fabric_of(rounds: Str, around: Size) -> Fabric {
  chart = Chart.of(brim: rounds)
  knit(chart.rounds, dome.rings(chart.rounds, around, gauge), around)
}

fn shapes(path: Str) -> Int { path.bytes.count(byte => byte == 'M') }

test "the front half of a round is drawn, with each stitch in its own way" {
  fabric = fabric_of("[kkkccpo/]", 10)

  // Five repeats face the viewer, and a knit stitch has two legs.
  expect (shapes(fabric.main), shapes(fabric.contrast)) == (40, 20)
  expect (shapes(fabric.purls), shapes(fabric.holes)) == (5, 5)
}

test "a round crosses the front from right to left, as in the chart" {
  fabric = fabric_of("[kkckkpkk]", 1)
  expect not fabric.contrast.starts_with("M-") and fabric.purls.starts_with("M-")
}

test "any chart can be drawn, however wrong it is" (rounds: List<Round>, around: u8) {
  rings = dome.rings(rounds, around % 4, gauge)
  _ = knit(rounds, rings, around % 4)
  expect shapes(outline(rings)) == 2 * rounds.size + 1
}

test "a half-typed round doesn't pinch the hat" {
  (whole, half) = (Chart.of(brim: "[kkkk] [kkkk] [kk/]"), Chart.of(brim: "[kkkk] [k] [kk/]"))
  expect dome.rings(half.rounds, 10, gauge) == dome.rings(whole.rounds, 10, gauge)
}
