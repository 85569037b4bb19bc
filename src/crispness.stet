// Decides what smoothing has to leave crisp: ice, cliffs, and the main crests and valley floors.
import parallel
import shading
import ./blur
import ./cover { Cover }
import ./folds { Kind, Scale }
import ./grid { Grid }
import ./slopes
import ./smoothing { Firmness, fully_firm }
import ./tracer { Center, Trace }

// Ground that's at least this many degrees steep is a cliff.
pub type CliffAngle = Int where 1 <= it <= 89

// Firmness sets in at this share of a cliff's grade, so that cliffs don't get a ragged fringe.
const cliff_onset: F32 = 0.8

// The blur leaves a quarter of this on a line, and a little less beside it.
const line_mark: F32 = 4.5

pub fn is_cliff(terrain: Grid, cell: Size, cliff_angle: CliffAngle) -> Bool {
  share_of_cliff(terrain, cell, cliff_angle) >= 1.0
}

// Returns the steepest grade at a cell, as a share of the least that a cliff has. A gap only takes
// steps away, so it can't raise this.
fn share_of_cliff(terrain: Grid, cell: Size, cliff_angle: CliffAngle) -> F32 {
  steps = slopes.steepest_steps(terrain, terrain.shape.x(cell), terrain.shape.y(cell))
  grade = shading.vec2(F32(steps.east), F32(steps.south)).length() * slopes.grade_per_rise(terrain)
  grade / F32(cliff_angle).to_radians().tan()
}

pub fn firmness(
  terrain: Grid,
  covers: [Cover],
  nearness: [F32],
  cliff_angle: CliffAngle,
) -> List<Firmness> {
  require nearness.size == covers.size

  claim result.size == covers.size
  claim every cell in 0..covers.size {
    if covers[cell] == :ice or is_cliff(terrain, cell, cliff_angle) { result[cell] == fully_firm }
  }

  parallel.filled_by(covers.size, cell => {
    steepness = share_of_cliff(terrain, cell, cliff_angle)
    if covers[cell] == :ice or steepness >= 1.0 { return fully_firm }
    share = max(shading.smoothstep(cliff_onset, 1.0, steepness), nearness[cell])
    u8((share * F32(fully_firm)).to_int_clamped(0, fully_firm))
  })
}

// Returns how near each cell is to a main crest or valley floor: 1 or more on it, fading to 0 over
// three cells. A hard edge here would show as a stitched seam along every ridge.
pub fn nearness_to_crests(terrain: Grid, crests: [Trace], scale: Scale) -> List<F32> {
  var marks = List.filled(terrain.heights.size, F32(0.0))
  for crest in crests {
    for center in crest.centers {
      (x, y) = true_center(terrain, center, crest.kind, scale) else continue

      // A slanting trace's centers are farther apart, and two may lead to the same cell of its
      // crest.
      marks[terrain.shape.cell(x, y)] += line_mark / center.fold.across.max_abs_component()
    }
  }

  blur.blurred(terrain.shape, marks, 1)
}

// Traces are found on blurred ground, where a lopsided ridge's crest shifts toward its gentler
// flank. This looks to either side for the highest cell, or a valley's lowest, and follows a climb
// for as far as the blur reaches. It returns none if the ground is still climbing there, as there's
// no crest to keep.
fn true_center(terrain: Grid, center: Center, kind: Kind, scale: Scale) -> (Int, Int)? {
  farthest = 3 * scale + 1
  var behind = scale + 1, ahead = scale + 1
  loop {
    var section = List<(Int, Int, F32)>()
    for distance in -behind..=ahead {
      (x, y) = folds.cell_at(center.x, center.y, center.fold.across.scale(F32(distance)))
      if terrain.at(x, y) is some(height) { section.push((x, y, kind.sign * F32(height))) }
    }

    // A top that's one cell short of the end may only be a bump on the way up.
    at = try section.find_min_by(((_, _, depth)) => depth)
    if at <= 1 and behind < farthest {
      behind += scale.ceil_div(2)
    } else if at >= section.size - 2 and ahead < farthest {
      ahead += scale.ceil_div(2)
    } else {
      return if 0 < at < section.size - 1 { (section[at].0, section[at].1) } else { none }
    }
  }
}
