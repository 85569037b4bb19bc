// Chooses the color of the ground from its height, its cover and how brightly it's lit.
import shading { Rgb, rgb }
import ./cover { Cover }
import ./grid { Height }
import ./picture { Pixel }

// The mark for a missing height. It has no green, and all ground has some.
pub const missing_mark = Pixel { red: 255, green: 0, blue: 255 }

// Even the deepest shadow leaves room for the map's black ink to be read over it.
const darkest_channel = 24

// The ground goes from its lowland look to its highland look between these heights.
pub data Palette { lowland: Height, highland: Height }

// These are sRGB values from 0 to 255, and they're mixed as such, as inks are on a press.
const bare_tints = [
  rgb(190, 209, 184),
  rgb(208, 218, 188),
  rgb(224, 222, 196),
  rgb(229, 220, 202),
  rgb(232, 227, 219),
]

const low_forest_tint = rgb(150, 188, 146)
const high_forest_tint = rgb(168, 196, 150)
const ice_tint = rgb(226, 240, 250)

// Returns the color that full sun turns the ground.
table sunlit(cover: Cover) -> Rgb {
  :bare   => rgb(255, 251, 226)
  :forest => rgb(222, 236, 172)
  :ice    => rgb(255, 255, 255)
}

// Returns the share of each channel that's left in full shadow. Shadows are cool, most of all on
// ice.
table shadow_filter(cover: Cover) -> Rgb {
  :bare   => rgb(0.22, 0.28, 0.40)
  :forest => rgb(0.18, 0.31, 0.44)
  :ice    => rgb(0.38, 0.53, 0.68)
}

// The share of the contrast that's left in the lowlands, as if they were seen through haze.
const lowland_contrast: F32 = 0.4

// `tone` goes from -1 in full shadow, through 0 for the light on level ground, to 1 in full sun.
pub fn Palette.color(self, height: Height, cover: Cover, tone: F32) -> Pixel {
  claim result != missing_mark

  altitude = @altitude(height)
  tint = match cover {
    :bare => bare_tint(altitude)
    :forest => low_forest_tint.mix(high_forest_tint, altitude)
    :ice => ice_tint
  }

  strength = tone.abs() * shading.mix(lowland_contrast, 1.0, altitude.sqrt())
  lit = tint.mix(
    if tone < 0.0 { tint.times(shadow_filter(cover)) } else { sunlit(cover) },
    strength,
  )
  Pixel { red: channel(lit.r), green: channel(lit.g), blue: channel(lit.b) }
}

// Returns 0 for the lowlands and below, up to 1 for the highlands and above.
fn Palette.altitude(self, height: Height) -> F32 {
  if height <= @lowland { return 0.0 }
  if height >= @highland { return 1.0 }
  F32(height - @lowland) / F32(@highland - @lowland)
}

fn bare_tint(altitude: F32) -> Rgb {
  position = altitude * F32(bare_tints.size - 1)
  below = position.to_int_clamped(0, bare_tints.size - 2)
  bare_tints[below].mix(bare_tints[below + 1], position - F32(below))
}

fn channel(value: F32) -> u8 { u8(value.round().to_int_clamped(darkest_channel, 255)) }
