// Walks down the flanks of a broad fold. Its bend alone would mislead: a dome bends too little for
// how steep it gets, and any steep rib looks broad once it's blurred. So the walk is on the ground
// that's twice as fine as the one that the fold was found on.
import shading { Vec2 }
import ./folds { BroadGround, Kind }

// A flank is long if it goes on for this many times the blur of the ground that's walked on.
const long_flank = 3

// It's followed for at most this many, since coarser ground takes over from there.
const longest_flank = 12

// Ground that's gentler than this is no part of a flank.
const min_grade: F32 = 0.03

// `length` is in the walked ground's cells, and `steepest` is a grade.
data Flank { length: Size, steepest: F32 }

// Returns the grade that a coarse cell's flanks reach. It's 0 if both are short, as a rib's are, or
// if one is level or can't be seen, as at the foot of a slope or the rim of a gap.
pub fn grade(finer: BroadGround, x: Int, y: Int, kind: Kind, across: Vec2) -> F32 {
  both = [walk(finer, x, y, kind, across), walk(finer, x, y, kind, -across)]
  long = both.filter(flank => flank.length > long_flank * finer.scale)
  min(
    long.map(flank => flank.steepest).max() else 0.0,
    2.0 * min(both[0].steepest, both[1].steepest),
  )
}

// A flank ends where it has lost half of its steepest grade. It's followed across gaps, and it
// needn't start at once, as the top may be flat or lopsided.
fn walk(finer: BroadGround, x: Int, y: Int, kind: Kind, outward: Vec2) -> Flank {
  var flank = Flank { length: 0, steepest: 0.0 }
  for distance in 1..=longest_flank * (finer.scale + 1) {
    // A coarse cell's middle is at the corner of four finer ones.
    (far_x, far_y) = folds.cell_at(2 * x, 2 * y, outward.scale(F32(distance)) + 0.5)
    here = kind.sign * (finer.grade_at(far_x, far_y) else continue).dot(outward)
    if here >= max(flank.steepest / 2.0, min_grade) {
      flank = Flank { length: distance, steepest: max(flank.steepest, here) }
    } else if distance > long_flank * finer.scale {
      break
    }
  }

  flank
}
