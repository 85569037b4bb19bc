// Shading as a textbook gives it, to check the pixels against. It shares no code with relief.stet,
// and has to stay that way.
import ./cover { Cover }
import ./palette { Palette }
import ./picture { Pixel }
import ./slopes { Slope }

// Returns the tone of ground that climbs by these grades, lit from this many degrees east of north.
pub fn tone(east_grade: F64, south_grade: F64, azimuth: F64) -> F64 {
  // Both vectors point east, north and up.
  normal = [-east_grade, south_grade, 1.0]
  (turn, height) = (azimuth.to_radians(), 45.0.to_radians())
  sun = [turn.sin() * height.cos(), turn.cos() * height.cos(), height.sin()]
  cosine = (normal[0] * sun[0] + normal[1] * sun[1] + normal[2] * sun[2])
    / normal.sum(part => part * part).sqrt()

  over_level = cosine - sun[2]
  if over_level >= 0.0 { over_level / (1.0 - sun[2]) } else { (1.4 * over_level).tanh() }
}

// Returns the color of that ground in the highlands.
pub fn color(east_grade: F64, south_grade: F64, azimuth: F64, cover: Cover = :bare) -> Pixel {
  Palette { lowland: 0, highland: 1 }.color(1, cover, F32(tone(east_grade, south_grade, azimuth)))
}

// Returns the angle of a slope on a grid of 10 m cells.
pub fn degrees_steep(slope: Slope) -> F64 {
  (F64(slope.east).hypot(F64(slope.south)) / 20_000.0).atan().to_degrees()
}

// True if two colors differ by no more than rounding can explain.
pub fn is_alike(a: Pixel, b: Pixel) -> Bool {
  (Int(a.red) - b.red).abs() <= 1
    and (Int(a.green) - b.green).abs() <= 1
    and (Int(a.blue) - b.blue).abs() <= 1
}
