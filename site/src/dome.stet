// The shape that a hat's rounds take on a head, seen from a little above. Lengths are in inches.
import ./round { Round }
import ./sizing { Gauge }
import ./stitch { Stitch }

pub const full_turn = 6.283185307179586
const tilt = 0.26

// One edge of a round. `rise` is its height above the cast-on.
pub data Ring { radius: F64, rise: F64 }

// On the screen, y runs down from the middle of the cast-on.
pub data Point { x: F64, y: F64 }

// A head stretches the fabric sideways, which also shortens it.
const stretch = 1.1

// Returns the cast-on's ring, and then one for the top of each round.
pub fn rings(rounds: [Round], around: Size, gauge: Gauge) -> List<Ring> {
  var radii = radii_of(rounds, around, gauge)
  row = 1.0 / F64(gauge.rounds) / stretch
  radii = smoothed(smoothed(over_a_head(radii, row)))

  var found = List<Ring>(), rise = 0.0
  for at, radius in radii {
    // A round that draws in spends some of its height on that, but never lies quite flat.
    inward = radii[max(at - 1, 0)] - radius
    if at > 0 {
      rise += max(row * row - inward * inward, row * row * 0.1).sqrt()
    }

    found.push(Ring { radius, rise })
  }

  found
}

// However quickly the crown decreases, it drapes like the top of a ball.
fn over_a_head(radii: [F64], row: F64) -> List<F64> {
  var ball = 0.01
  for radius in radii { ball = max(ball, radius) }
  opening = (radii[radii.size - 1] / ball).asin()
  List.filled_by(radii.size, at => {
    from_top = opening + F64(radii.size - 1 - at) * row / ball
    min(radii[at], ball * min(from_top, full_turn / 4.0).sin())
  })
}

// A round that doesn't add up keeps the width of the one below, so that the hat holds its shape
// while a round is half typed.
fn radii_of(rounds: [Round], around: Size, gauge: Gauge) -> List<F64> {
  var radii = List<F64>(), count = rounds.first()?.uses() else return [0.0]
  for round in rounds {
    if round.uses() == count { count = round.makes() }
    radii.push(F64(count.at(around)) / F64(gauge.stitches) / full_turn * stretch * pull_of(round))
  }

  radii.insert(0, radii[0])
  radii
}

// Purls make a rib, which draws the fabric in a little.
fn pull_of(round: Round) -> F64 {
  purls = F64(round.repeat.count(stitch => stitch == Stitch.purl)) / F64(max(round.repeat.size, 1))
  1.0 - 0.14 * min(purls, 1.0 - purls)
}

fn smoothed(radii: [F64]) -> List<F64> {
  List.filled_by(radii.size, at => {
    if at == 0 or at == radii.size - 1 { return radii[at] }
    (radii[at - 1] + 2.0 * radii[at] + radii[at + 1]) / 4.0
  })
}

// An angle of 0 is at the front of the hat.
pub fn Ring.point(self, angle: F64) -> Point {
  Point { x: @radius * angle.sin(), y: @middle() + @depth() * angle.cos() }
}

pub fn Ring.middle(self) -> F64 { -@rise * tilt.cos() }

// Half the height of the ellipse that the ring is seen as.
pub fn Ring.depth(self) -> F64 { @radius * tilt.sin() }

pub fn faces_viewer(lower: Ring, upper: Ring, angle: F64) -> Bool {
  (upper.rise - lower.rise) * angle.cos() * tilt.cos() + (lower.radius - upper.radius) * tilt.sin()
    > 0.0
}
