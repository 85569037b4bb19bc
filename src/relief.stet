// Paints the shaded and tinted relief.
import parallel
import ./cover { Cover }
import ./grid { Grid }
import ./palette { Palette, missing_mark }
import ./picture { Picture, Pixel }
import ./slopes { Slope }

// The direction that light comes from, in degrees clockwise from north.
pub type Azimuth = Int where 0 <= it <= 360

pub data Settings { azimuth: Azimuth, palette: Palette }

// The sun stands 45 degrees high, so this is both its sine and its cosine.
const sun_height: F32 = 0.70710678

// Ground is level where every known height around it is the same as its own.
pub spec fn is_level_ground(terrain: Grid, cell: Size) -> Bool {
  x = terrain.shape.x(cell)
  y = terrain.shape.y(cell)
  terrain.at(x, y) is not none and every dx in -1..=1 {
    every dy in -1..=1 {
      terrain.at(x + dx, y + dy) is none or terrain.at(x + dx, y + dy) == terrain.at(x, y)
    }
  }
}

pub fn draw(terrain: Grid, covers: [Cover], settings: Settings) -> Picture {
  require covers.size == terrain.heights.size

  claim result.shape == terrain.shape

  // Every missing height is marked, and nothing else looks like one.
  claim every cell, height in terrain.heights {
    (result.pixels[cell] == missing_mark) == (height is none)
  }

  // Level ground's color depends on its height and its cover alone.
  claim every cell, height in terrain.heights {
    if height is some(known) and is_level_ground(terrain, cell) {
      result.pixels[cell] == settings.palette.color(known, covers[cell], 0.0)
    }
  }

  ground = slopes.measure(terrain)
  grade_per_rise = slopes.grade_per_rise(terrain)
  pixels = parallel.filled_by(terrain.heights.size, cell => {
    height = terrain.heights[cell] else return missing_mark
    tone = if ground[cell] is some(slope) and not is_level(terrain, cell) {
      tone_of(slope, grade_per_rise, F32(settings.azimuth))
    } else {
      0.0
    }

    settings.palette.color(height, covers[cell], tone)
  })

  Picture { shape: terrain.shape, pixels }
}

fn is_level(terrain: Grid, cell: Size) -> Bool {
  claim if is_level_ground(terrain, cell) { result }

  x = terrain.shape.x(cell)
  y = terrain.shape.y(cell)
  here = terrain.at(x, y)
  for dy in -1..2 {
    for dx in -1..2 {
      if terrain.at(x + dx, y + dy) is some(height) and here != height { return false }
    }
  }

  true
}

// Returns how brightly a slope is lit, from -1 in full shadow, through 0 for level ground, to 1.
fn tone_of(slope: Slope, grade_per_rise: F32, azimuth: F32) -> F32 {
  east = F32(slope.east) * grade_per_rise
  south = F32(slope.south) * grade_per_rise
  angle = azimuth.to_radians()
  fall_toward_sun = south * angle.cos() - east * angle.sin()
  lit = sun_height * (1.0 + fall_toward_sun) / (1.0 + east * east + south * south).sqrt()

  // Slopes that face away from the sun keep getting darker, so that cliffs in shadow have detail.
  if lit >= sun_height {
    (lit - sun_height) / (1.0 - sun_height)
  } else {
    (1.4 * (lit - sun_height)).tanh()
  }
}
