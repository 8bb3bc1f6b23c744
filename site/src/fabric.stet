// Knits a picture of the hat, a loop at a time, as SVG paths.
import ./dome { Point, Ring, faces_viewer, full_turn }
import ./round { Round }
import ./stitch { Stitch }

// Paths have whole numbers, which are quick to print.
pub const units_per_inch = 400.0

// Past this, the loops would be too small to see, and slow to draw.
const max_loops = 20_000

pub data Fabric { main: Text = "", contrast: Text = "", purls: Text = "", holes: Text = "" }

// `rings` has the lower edge of each round, and then the top of the last.
pub fn knit(rounds: [Round], rings: [Ring], around: Size) -> Fabric {
  var fabric = Fabric {}
  if rounds.sum(round => round.makes_in(around)) > max_loops { return fabric }

  for at, round in rounds {
    loops = round.stitches(around).flat_map(loops_of)
    width = full_turn / F64(max(loops.size, 1))

    // A round starts at the back, and crosses the front from right to left.
    for index, stitch in loops {
      angle = full_turn / 2.0 - (F64(index) + 0.5) * width
      if faces_viewer(rings[at], rings[at + 1], angle) {
        fabric.add(stitch, Patch.between(rings[at], rings[at + 1], angle, width))
      }
    }
  }

  fabric
}

// The second loop of a kfb has a bar across it, like a purl.
fn loops_of(stitch: Stitch) -> List<Stitch> {
  if stitch == :kfb { [:knit, :purl] } else { [stitch] }
}

fn Fabric.add(edit self, stitch: Stitch, patch: Patch) {
  match stitch {
    :purl => @purls.add(patch.leaf(-0.62, 0.45, 0.62, 0.45, 0.0, 0.75))
    :over => @holes.add(patch.leaf(-0.55, 0.5, 0.55, 0.5, 0.0, 1.3))
    :contrast => @contrast.add(patch.vee())
    :twisted => @main.add(patch.vee(spread: 0.28))
    :k2tog => @main.add(patch.vee(lean: 0.4))
    :ssk => @main.add(patch.vee(lean: -0.4))
    else => @main.add(patch.vee())
  }
}

// The place of one loop: the middle of its foot, and the steps to the next loop and the next round.
data Patch { foot: Point, across: Point, up: Point }

fn Patch.between(lower: Ring, upper: Ring, angle: F64, width: F64) -> Patch {
  (left, right) = (lower.point(angle - width / 2.0), lower.point(angle + width / 2.0))
  (foot, head) = (lower.point(angle), upper.point(angle))
  Patch {
    foot,
    across: Point { x: right.x - left.x, y: right.y - left.y },
    up: Point { x: head.x - foot.x, y: head.y - foot.y },
  }
}

fn Patch.at(self, across: F64, up: F64) -> Text {
  x = units(@foot.x + across * @across.x + up * @up.x)
  y = units(@foot.y + across * @across.y + up * @up.y)
  "{x} {y}"
}

// A knit stitch is two legs of yarn that meet at its foot.
fn Patch.vee(self, spread: F64 = 0.42, lean: F64 = 0.0) -> Text {
  @leaf(-0.03 - lean, -0.3, lean - spread, 1.35, 0.42, 0.1)
    + @leaf(0.03 - lean, -0.3, lean + spread, 1.35, -0.42, 0.1)
}

// A pointed oval between two places in the patch, which bulges to each side of that line.
fn Patch.leaf(self, x1: F64, y1: F64, x2: F64, y2: F64, bulge_x: F64, bulge_y: F64) -> Text {
  (start, end) = (@at(x1, y1), @at(x2, y2))
  (x, y) = ((x1 + x2) / 2.0, (y1 + y2) / 2.0)
  "M{start}Q{@at(x + bulge_x, y + bulge_y)} {end}Q{@at(x - bulge_x, y - bulge_y)} {start}"
}

// The hat's outline, as an ellipse for each ring and a band from each to the next.
pub fn outline(rings: [Ring]) -> Text {
  var path = ""
  for at, ring in rings {
    (x, y, depth) = (units(ring.radius), units(ring.middle()), units(ring.depth()))
    path.add("M{-x} {y}A{x} {depth} 0 0 0 {x} {y}A{x} {depth} 0 0 0 {-x} {y}Z")
    above = rings.get(at + 1) else break
    (top_x, top_y) = (units(above.radius), units(above.middle()))
    path.add("M{-x} {y}H{x}L{top_x} {top_y}H{-top_x}Z")
  }

  path
}

pub fn units(inches: F64) -> Int {
  (inches * units_per_inch).round().to_int() else panic("not a length")
}
