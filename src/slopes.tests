import ./samples { ground, with_gaps }

test "a hillside has the same slope everywhere, up to its edges" {
  hillside = ground(4, 3, (x, y) => 2000.0 + 5.0 * x - 2.0 * y)
  expect measure(hillside).all(slope => slope == Slope { east: 10_000, south: -4000 })
  expect (10_000.0 * grade_per_rise(hillside) - 0.5).abs() < 1e-6
}

test "gaps don't change a hillside's slope" (gaps: List<u16>) {
  hillside = with_gaps(ground(9, 7, (x, y) => 2000.0 + 5.0 * x - 2.0 * y), gaps)
  expect measure(hillside).all(it => it is none or it == Slope { east: 10_000, south: -4000 })
}

test "only a gap, and a cell that gaps hem in, have no slope" {
  slopes = measure(with_gaps(ground(7, 5, (x, _) => x), [16, 18]))
  for cell, slope in slopes { expect (slope is none) == (16 <= cell <= 18) }
}

test "two terraces with a gap between them are both flat" {
  terraces = ground(7, 3, (x, _) => if x < 3.0 { 100.0 } else if x > 3.0 { 900.0 } else { none })
  expect measure(terraces).count(slope => slope == Slope { east: 0, south: 0 }) == 18
}
