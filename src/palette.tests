import ./samples { brightness }

const palette = Palette { lowland: 500_000, highland: 3_000_000 }

fn contrast(height: Height, cover: Cover) -> Int {
  brightness(palette.color(height, cover, 1.0)) - brightness(palette.color(height, cover, -1.0))
}

test "level ground has the first tint in the lowlands, and the last in the highlands" {
  expect palette.color(each(0, 500_000), :bare, 0.0) == Pixel { red: 190, green: 209, blue: 184 }
  expect palette.color(each(3_000_000, 4_000_000), :bare, 0.0)
    == Pixel { red: 232, green: 227, blue: 219 }
}

test "the sunny side is brighter than level ground, and the shady side darker" (
  height: Height,
  cover: Cover,
) {
  expect brightness(palette.color(height, cover, -0.5))
    < brightness(palette.color(height, cover, 0.0))
    < brightness(palette.color(height, cover, 0.5))
}

test "contrast is softer in the lowlands" (cover: Cover) {
  expect contrast(500_000, cover) < contrast(1_500_000, cover) < contrast(3_000_000, cover)
  expect 2 * contrast(500_000, cover) < contrast(3_000_000, cover)
}

test "the lowlands keep 40% of the contrast" {
  // Ice has one tint at every height, so nothing else differs.
  expect (10 * contrast(500_000, :ice) - 4 * contrast(3_000_000, :ice)).abs() <= 30
}

test "forest is greener than bare ground, and ice is bluer" (height: Height) {
  bare = palette.color(height, :bare, 0.0)
  forest = palette.color(height, :forest, 0.0)
  ice = palette.color(height, :ice, 0.0)
  expect Int(forest.green) - forest.red > Int(bare.green) - bare.red + 10
  expect Int(ice.blue) - ice.red > Int(bare.blue) - bare.red + 10
}
