// Compares the two flanks of a line, by the slopes that were measured along a cut across it. The
// blurred ground that it was found on would make a gentle slope of a cliff.
import shading { Vec2, Vec3, vec2 }
import ./folds { BroadGround, Kind }
import ./grid { Grid }
import ./slopes { Slope }

// The cut goes this many times the ground's blur to either side. That takes it past the crest,
// which the blur moves toward the gentler flank.
const reach = 3

// Returns the difference between the flanks' unit normals, toward the east, the south and up. They
// have the same shade if the sun is at right angles to it. It's level if they're equally steep, and
// zero if one can't be seen.
pub fn difference(
  terrain: Grid,
  measured: [Slope?],
  ground: BroadGround,
  x: Int,
  y: Int,
  kind: Kind,
  across: Vec2,
) -> Vec3 {
  along = across.perpendicular()
  climb = along.scale((ground.grade_at(x, y) else return Vec3.zero()).dot(along))
  (middle_x, middle_y) = (x * ground.span + ground.span / 2, y * ground.span + ground.span / 2)
  grade_per_rise = slopes.grade_per_rise(terrain)

  // A broad line's cut is long, and may skip cells. Any wall that it steps over is a narrow one's.
  stride = min(ground.span, 2)
  [behind, ahead] = [-across, across].map(outward => {
    var total = Vec3.zero()
    for distance in 1..=reach * (ground.scale + 1) * ground.span by stride {
      (far_x, far_y) = folds.cell_at(middle_x, middle_y, outward.scale(F32(distance)))
      if not terrain.shape.has(far_x, far_y) { continue }
      slope = measured[terrain.shape.cell(far_x, far_y)] else continue
      grade = vec2(F32(slope.east), F32(slope.south)).dot(outward) * grade_per_rise
      if kind.sign * grade <= 0.0 { continue }

      // Steep cells count far more, so that a narrow cliff isn't outweighed by the slopes around
      // it.
      normal = Vec3.of(-outward.scale(grade) - climb, 1.0)
      total += normal.scale(grade * grade / normal.length())
    }

    total.normalize()
  }) else panic("a map keeps its size")

  if behind is some(first) and ahead is some(second) { second - first } else { Vec3.zero() }
}
