// Paints the shaded and tinted relief.
import parallel
import ./cover { Cover }
import ./crispness { CliffAngle }
import ./folds { Scale }
import ./grid { Grid }
import ./light { Light, steps_per_degree }
import ./nudge { Patch }
import ./palette { Palette, missing_mark }
import ./picture { Picture }
import ./skeleton { Line, Skeleton }
import ./slopes { Bounds, Slope }
import ./smoothing { Reach }
import ./steering { Azimuth, MaxTurn, Steering }

pub data Settings {
  azimuth: Azimuth,
  max_turn: MaxTurn,
  scale: Scale,
  reach: Reach,
  cliff_angle: CliffAngle,
  palette: Palette,
}

fn Settings.steering(self) -> Steering {
  Steering { main: @azimuth, max_turn: @max_turn, scale: @scale }
}

// The picture, with the lines that were found and the slopes and light that it was painted from.
pub data Relief { picture: Picture, lines: List<Line>, slopes: List<Slope?>, light: Light }

// The sun stands 45 degrees high, so this is both its sine and its cosine.
const sun_height: F32 = 0.70710678

// Ground is level where every known height beside it is the same as its own. Heights at its corners
// don't count, as no slope is measured to them.
pub spec fn is_level_ground(terrain: Grid, cell: Size) -> Bool {
  x = terrain.shape.x(cell)
  y = terrain.shape.y(cell)
  terrain.at(x, y) is not none and every dx in -1..=1 {
    every dy in -1..=1 {
      if (dx == 0 or dy == 0) and terrain.at(x + dx, y + dy) is not none {
        terrain.at(x + dx, y + dy) == terrain.at(x, y)
      }
    }
  }
}

spec fn is_crisp(terrain: Grid, covers: [Cover], settings: Settings, cell: Size) -> Bool {
  cell < covers.size
    and (covers[cell] == :ice or crispness.is_cliff(terrain, cell, settings.cliff_angle))
}

// True if the bounds hold as far from `center` as smoothing reaches, leaving out ice and cliffs.
spec fn holds_around(
  terrain: Grid,
  covers: [Cover],
  measured: [Slope?],
  settings: Settings,
  bounds: Bounds,
  center: Size,
) -> Bool {
  every cell, slope in measured {
    if terrain.shape.distance(center, cell) <= 5 * settings.reach * settings.reach / 2
        and not is_crisp(terrain, covers, settings, cell) {
      slopes.is_within(slope, bounds)
    }
  }
}

pub fn draw(terrain: Grid, covers: [Cover], settings: Settings, nudges: [Patch] = []) -> Relief {
  require covers.size == terrain.heights.size

  claim result.picture.shape == terrain.shape
  claim result.slopes.size == covers.size and result.light.turns.size == covers.size

  // Every missing height is marked, and nothing else looks like one.
  claim every cell, height in terrain.heights {
    (result.picture.pixels[cell] == missing_mark) == (height is none)
  }

  // Level ground's color depends on its height and its cover alone.
  claim every cell, height in terrain.heights {
    if height is some(known) and is_level_ground(terrain, cell) {
      result.picture.pixels[cell] == settings.palette.color(known, covers[cell], 0.0)
    }
  }

  // The light never swings farther than the user allows.
  claim every cell in 0..covers.size {
    (result.light.azimuth_at(cell) - settings.azimuth * steps_per_degree).abs()
      <= settings.max_turn * steps_per_degree
  }

  // Smoothing creates no cliffs either. Each slope stays between those that were measured near it,
  // and a real cliff or a glacier there is no excuse.
  claim every bounds: Bounds {
    every cell in 0..covers.size {
      if not is_crisp(terrain, covers, settings, cell)
          and holds_around(terrain, covers, slopes.measure(terrain), settings, bounds, cell) {
        slopes.is_within(result.slopes[cell], bounds)
      }
    }
  }

  claim smoothing.keeps_gaps(slopes.measure(terrain), result.slopes)

  // Ice and cliffs keep exactly the slopes that were measured.
  claim every cell, slope in slopes.measure(terrain) {
    if covers[cell] == :ice or crispness.is_cliff(terrain, cell, settings.cliff_angle) {
      result.slopes[cell] == slope
    }
  }

  // Those are the light and the slopes that each pixel is shaded by.
  claim every cell, height in terrain.heights {
    if height is some(known) {
      tone = tone_at(terrain, cell, result.slopes[cell], result.light.azimuth_at(cell))
      identical(result.picture.pixels[cell], settings.palette.color(known, covers[cell], tone))
    }
  }

  measured = slopes.measure(terrain)
  Skeleton { lines, crests } = skeleton.find(terrain, measured, settings.scale)
  nearness = crispness.nearness_to_crests(terrain, crests, settings.scale)
  firmness = crispness.firmness(terrain, covers, nearness, settings.cliff_angle)
  smooth = smoothing.smoothed(terrain.shape, measured, firmness, settings.reach)
  light = Light(terrain.shape, lines, settings.steering()).nudged(terrain.shape, nudges)
  pixels = parallel.filled_by(terrain.heights.size, cell => {
    height = terrain.heights[cell] else return missing_mark
    tone = tone_at(terrain, cell, smooth[cell], light.azimuth_at(cell))
    settings.palette.color(height, covers[cell], tone)
  })

  Relief {
    picture: Picture { shape: terrain.shape, pixels },
    lines: skeleton.without_repeats(terrain.shape, lines, settings.scale),
    slopes: smooth,
    light,
  }
}

pub proof fn nudges_only_turn_the_light(
  terrain: Grid,
  covers: [Cover],
  settings: Settings,
  nudges: [Patch],
) {
  require covers.size == terrain.heights.size

  claim if draw(terrain, covers, settings) returns plain {
    if draw(terrain, covers, settings, nudges) returns nudged {
      identical(nudged.lines, plain.lines) and nudged.slopes == plain.slopes
    }
  }

  // They're added to the very light that's chosen without them.
  claim if draw(terrain, covers, settings) returns plain {
    if draw(terrain, covers, settings, nudges) returns nudged {
      if plain.light.nudged(terrain.shape, nudges) returns light {
        nudged.light.turns == light.turns
      }
    }
  }

  // A cell that no nudge reaches keeps exactly its color.
  claim if draw(terrain, covers, settings) returns plain {
    if draw(terrain, covers, settings, nudges) returns nudged {
      every cell, pixel in nudged.picture.pixels {
        if nudges.all(
          patch => patch.metres_to(terrain.shape.x(cell), terrain.shape.y(cell)) >= patch.radius
        ) {
          pixel == plain.picture.pixels[cell]
        }
      }
    }
  }
}

fn tone_at(terrain: Grid, cell: Size, slope: Slope?, azimuth_steps: Int) -> F32 {
  known = slope else return 0.0
  if is_level(terrain, cell) { return 0.0 }
  tone_of(known, slopes.grade_per_rise(terrain), F32(azimuth_steps) / F32(steps_per_degree))
}

fn is_level(terrain: Grid, cell: Size) -> Bool {
  claim if terrain.at(terrain.shape.x(cell), terrain.shape.y(cell)) is not none {
    result == is_level_ground(terrain, cell)
  }

  steps = slopes.steepest_steps(terrain, terrain.shape.x(cell), terrain.shape.y(cell))
  steps.east == 0 and steps.south == 0
}

// Returns how brightly a slope is lit, from -1 in full shadow, through 0 for level ground, to 1.
fn tone_of(slope: Slope, grade_per_rise: F32, azimuth: F32) -> F32 {
  east = F32(slope.east) * grade_per_rise
  south = F32(slope.south) * grade_per_rise
  angle = azimuth.to_radians()
  fall_toward_sun = south * angle.cos() - east * angle.sin()
  lit = sun_height * (1.0 + fall_toward_sun) / (1.0 + east * east + south * south).sqrt()

  // Slopes that face away from the sun keep getting darker, so that cliffs in shadow have detail.
  if lit >= sun_height {
    (lit - sun_height) / (1.0 - sun_height)
  } else {
    (1.4 * (lit - sun_height)).tanh()
  }
}
