// The shape that a hat's rounds take on a head, seen from a little above. Lengths are in inches.
import ./round { Round }
import ./sizing { Gauge }
import ./stitch { Stitch }

pub const full_turn = 6.283185307179586
const tilt = 0.26

// One edge of a round. `rise` is its height above the cast-on.
pub data Ring { radius: F64, rise: F64 }

// On the screen, y runs down from the middle of the cast-on.
pub data Point { x: F64, y: F64 }

// A head stretches the fabric sideways, which also shortens it.
const stretch = 1.1

// Returns the cast-on's ring, and then one for the top of each round.
pub fn rings(rounds: [Round], around: Size, gauge: Gauge) -> List<Ring> {
  var radii = rounds.map(round => radius_of(round, around, gauge) * stretch)
  radii.insert(0, radii.first() else 0.0)
  row = 1.0 / F64(gauge.rounds) / stretch
  radii = smoothed(smoothed(over_a_head(radii, row)))

  var found = List<Ring>(), rise = 0.0
  for at, radius in radii {
    // A round that draws in spends some of its height on that, but never lies quite flat.
    inward = radii[max(at - 1, 0)] - radius
    if at > 0 {
      rise += max(row * row - inward * inward, row * row * 0.1).sqrt()
    }

    found.push(Ring { radius, rise })
  }

  found
}

// However quickly the crown decreases, it drapes like the top of a ball.
fn over_a_head(radii: [F64], row: F64) -> List<F64> {
  var ball = 0.01
  for radius in radii { ball = max(ball, radius) }
  opening = (radii[radii.size - 1] / ball).asin()
  List.filled_by(radii.size, at => {
    from_top = opening + F64(radii.size - 1 - at) * row / ball
    min(radii[at], ball * min(from_top, full_turn / 4.0).sin())
  })
}

// Purls make a rib, which draws the fabric in a little.
fn radius_of(round: Round, around: Size, gauge: Gauge) -> F64 {
  purls = F64(round.repeat.count(stitch => stitch == Stitch.purl)) / F64(max(round.repeat.size, 1))
  F64(round.makes().at(around)) / F64(gauge.stitches) / full_turn
    * (1.0 - 0.14 * min(purls, 1.0 - purls))
}

fn smoothed(radii: [F64]) -> List<F64> {
  List.filled_by(radii.size, at => {
    if at == 0 or at == radii.size - 1 { return radii[at] }
    (radii[at - 1] + 2.0 * radii[at] + radii[at + 1]) / 4.0
  })
}

// An angle of 0 is at the front of the hat.
pub fn Ring.point(self, angle: F64) -> Point {
  Point { x: @radius * angle.sin(), y: @middle() + @depth() * angle.cos() }
}

pub fn Ring.middle(self) -> F64 { -@rise * tilt.cos() }

// Half the height of the ellipse that the ring is seen as.
pub fn Ring.depth(self) -> F64 { @radius * tilt.sin() }

pub fn faces_viewer(lower: Ring, upper: Ring, angle: F64) -> Bool {
  (upper.rise - lower.rise) * angle.cos() * tilt.cos() + (lower.radius - upper.radius) * tilt.sin()
    > 0.0
}
