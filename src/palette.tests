import ./samples { brightness }

const palette = Palette { lowland: 500_000, highland: 3_000_000 }

fn contrast(height: Height) -> Int {
  brightness(palette.color(height, 1.0)) - brightness(palette.color(height, -1.0))
}

test "level ground has the first tint in the lowlands, and the last in the highlands" {
  expect palette.color(each(0, 500_000), 0.0) == Pixel { red: 190, green: 209, blue: 184 }
  expect palette.color(each(3_000_000, 4_000_000), 0.0) == Pixel { red: 232, green: 227, blue: 219 }
}

test "the sunny side is brighter than level ground, and the shady side darker" (height: Height) {
  expect brightness(palette.color(height, -0.5))
    < brightness(palette.color(height, 0.0))
    < brightness(palette.color(height, 0.5))
}

test "contrast is softer in the lowlands" {
  expect contrast(500_000) < contrast(1_500_000) < contrast(3_000_000)
  expect 2 * contrast(500_000) < contrast(3_000_000)
}
