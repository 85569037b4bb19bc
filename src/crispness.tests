import ./samples { ground, resized, roof }
import ./skeleton

test "ground is a cliff from the angle that the user gives, whichever way it faces" {
  bearing = F64(each(0, 45, 200)).to_radians()
  (degrees, expected) =
    each((30.0, 0), (47.1, fully_firm / 2), (50.1, fully_firm), (80.0, fully_firm))
  step = 10.0 * degrees.to_radians().tan()
  terrain = ground(3, 3, (x, y) => step * (x * bearing.sin() - y * bearing.cos()))
  expect is_cliff(terrain, 4, 50) == (degrees > 50.0)

  firm = firmness(terrain, [Cover.forest; 9], [0.0; 9], 50)
  expect firm[4] == expected
}

test "every cliff angle is met to a tenth of a degree, on fine grids and coarse ones" {
  (cell_size, bearing) = (each(2.0, 25.0, 90.0), F64(each(0, 90, 200)).to_radians())
  for angle in 1..=89 {
    for excess in [-0.1, 0.1] {
      step = 10.0 * (F64(angle) + excess).to_radians().tan()
      hillside = ground(3, 3, (x, y) => step * (x * bearing.sin() - y * bearing.cos()))
      terrain = resized(hillside, cell_size)
      expect is_cliff(terrain, 4, angle) == (excess > 0.0)
    }
  }
}

test "a lopsided ridge or valley is kept along its true center" {
  sign = each(1.0, -1.0)
  terrain = ground(61, 40, (x, _) => 2000.0 + sign * min(2.0 * (x - 30.0), 7.0 * (30.0 - x)))
  crests = skeleton.find(terrain, slopes.measure(terrain), 4).crests
  expect crests[0].centers[0].x < 29
  for cell, nearness in nearness_to_crests(terrain, crests, 4) {
    if 3 < terrain.shape.y(cell) < 36 {
      expect (nearness >= 0.99) == (29 <= terrain.shape.x(cell) <= 31)
    }
  }
}

test "no crest is kept where the ground climbs all the way across a line" {
  crests = skeleton.find(roof(0.0, 0.5), slopes.measure(roof(0.0, 0.5)), 4).crests
  grade = each(3.0, -3.0)
  hillside = ground(61, 61, (x, _) => 2000.0 + grade * x)
  expect crests.size == 1
  expect nearness_to_crests(hillside, crests, 4).all(nearness => nearness == 0.0)
}
