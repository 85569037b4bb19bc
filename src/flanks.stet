// Walks down the flanks of a broad fold. Its bend alone would mislead: a dome bends too little for
// how steep it gets, and any steep rib looks broad once it's blurred. So the walk is on the ground
// that's twice as fine as the one that the fold was found on.
import shading { Vec2, vec2 }
import ./folds { BroadGround, Kind }

// A flank is long if it goes on for this many times the blur of the ground that's walked on.
const long_flank = 3

// It's followed for at most this many, since coarser ground takes over from there.
const longest_flank = 8

// Ground that's gentler than this is no part of a flank.
const min_grade: F32 = 0.03

// `length` is in the walked ground's cells. `steepest` is its greatest grade away from the fold,
// and `fall` is the whole grade there, turned so that it points downhill from a ridge or up from a
// valley.
data Flank { length: Size, steepest: F32, fall: Vec2 }

// The flanks of a coarse cell, against its fold's `across` and along it.
pub type Flanks { scale: Int, both: [Flank; 2] }

pub fn Flanks.new(finer: BroadGround, x: Int, y: Int, kind: Kind, across: Vec2) -> Flanks {
  Flanks {
    scale: finer.scale,
    both: [walk(finer, x, y, kind, -across), walk(finer, x, y, kind, across)],
  }
}

// Returns the grade that they reach. It's 0 if both are short, as a rib's are, or if one is level
// or can't be seen, as at the foot of a slope or the rim of a gap.
pub fn Flanks.grade(self) -> F32 {
  long = @both.filter(flank => flank.length > long_flank * @scale)
  min(
    long.map(flank => flank.steepest).max() else 0.0,
    2.0 * min(@both[0].steepest, @both[1].steepest),
  )
}

// Returns the direction across the fold. Unlike its bend, this isn't twisted near the grid's edge.
pub fn Flanks.across(self) -> Vec2 {
  (@both[1].fall - @both[0].fall).normalize() else panic("a line has two flanks")
}

// Returns how many coarse cells each flank goes on for.
pub fn Flanks.feet(self) -> (i32, i32) { (i32(@both[0].length / 2), i32(@both[1].length / 2)) }

// A flank ends where it has lost half of its steepest grade. It's followed across gaps, and it
// needn't start at once, as the top may be flat or lopsided.
fn walk(finer: BroadGround, x: Int, y: Int, kind: Kind, outward: Vec2) -> Flank {
  var flank = Flank { length: 0, steepest: 0.0, fall: vec2(0.0, 0.0) }
  for distance in 1..=longest_flank * (finer.scale + 1) {
    // A coarse cell's middle is at the corner of four finer ones.
    (far_x, far_y) = folds.cell_at(2 * x, 2 * y, outward.scale(F32(distance)) + 0.5)
    fall = (finer.grade_at(far_x, far_y) else continue).scale(kind.sign)
    here = fall.dot(outward)
    if here >= max(flank.steepest, min_grade) {
      flank = Flank { length: distance, steepest: here, fall }
    } else if here >= max(flank.steepest / 2.0, min_grade) {
      flank.length = distance
    } else if flank.length > 0 and distance > long_flank * finer.scale {
      break
    }
  }

  flank
}
