// Chooses the color of the ground from its height and from how brightly it's lit.
import shading { Rgb, rgb }
import ./grid { Height }
import ./picture { Pixel }

// The mark for a missing height. It has no green, and all ground has some.
pub const missing_mark = Pixel { red: 255, green: 0, blue: 255 }

// Even the deepest shadow leaves room for the map's black ink to be read over it.
const darkest_channel = 24

// The ground goes from its lowland look to its highland look between these heights.
pub data Palette { lowland: Height, highland: Height }

// These are sRGB values from 0 to 255, and they're mixed as such, as inks are on a press.
const tints = [
  rgb(190, 209, 184),
  rgb(208, 218, 188),
  rgb(224, 222, 196),
  rgb(229, 220, 202),
  rgb(232, 227, 219),
]

const sunlight = rgb(255, 251, 226)

// The share of each channel that's left in full shadow, which makes shadows a cool blue-gray.
const shadow_filter = rgb(0.27, 0.33, 0.46)

// The share of the contrast that's left in the lowlands, as if they were seen through haze.
const lowland_contrast: F32 = 0.4

// `tone` goes from -1 in full shadow, through 0 for the light on level ground, to 1 in full sun.
pub fn Palette.color(self, height: Height, tone: F32) -> Pixel {
  claim result != missing_mark

  altitude = @altitude(height)
  tint = bare_tint(altitude)
  strength = tone.abs() * shading.mix(lowland_contrast, 1.0, altitude.sqrt())
  lit = tint.mix(if tone < 0.0 { tint.times(shadow_filter) } else { sunlight }, strength)
  Pixel { red: channel(lit.r), green: channel(lit.g), blue: channel(lit.b) }
}

// Returns 0 for the lowlands and below, up to 1 for the highlands and above.
fn Palette.altitude(self, height: Height) -> F32 {
  if height <= @lowland { return 0.0 }
  if height >= @highland { return 1.0 }
  F32(height - @lowland) / F32(@highland - @lowland)
}

fn bare_tint(altitude: F32) -> Rgb {
  position = altitude * F32(tints.size - 1)
  below = position.to_int_clamped(0, tints.size - 2)
  tints[below].mix(tints[below + 1], position - F32(below))
}

fn channel(value: F32) -> u8 { u8(value.round().to_int_clamped(darkest_channel, 255)) }
