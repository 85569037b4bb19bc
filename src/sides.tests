type Leaning = Int where -20 <= it <= 20
type Cost = Int where 0 <= it <= 30

fn worth(stations: [(Leaning, Cost)], sides: [Side]) -> F32 {
  var total: F32 = 0.0
  for at, (leaning, cost) in stations {
    if sides[at] == :clockwise { total += F32(leaning) }
    if at + 1 < sides.size and sides[at + 1] != sides[at] { total -= F32(cost) }
  }

  total
}

test "no other sides are worth more than the best" (stations: [(Leaning, Cost); 7]) {
  best = best_sides(stations.map(it => F32(it.0)), stations.map(it => F32(it.1)))
  for bits in 0..128 {
    other = List.filled_by(7, at => Side.all[(bits >> at) & 1])
    expect worth(stations, other) <= worth(stations, best)
  }
}

// Returns the stations after which a line with equal flanks changes sides.
fn swaps(length: Size, angle_at: fn(F32) -> F32) -> List<Int> {
  courses = List.filled_by(length, at => Course { angle: angle_at(F32(at)), skew: 0.0 })
  sides =
    choose(courses, List.filled(length, F32(0.0)), 1, Steering { main: 0, max_turn: 35, scale: 4 })
  List.filled_by(length - 1, at => at).filter(at => sides[at] != sides[at + 1])
}

test "a long line that wavers by 5 degrees keeps its side, however it runs" {
  (mean, stations_per_radian) = (F32(each(-40..=40)), F32(each(4, 10, 25)))
  expect swaps(2000, at => mean + 5.0 * (at / stations_per_radian).sin()).is_empty()
}

test "a line changes sides at a bend, if its side would hide what follows" {
  second = F32(each(-14, -20, -35, -60))
  expect swaps(200, at => if at < 100.0 { 5.0 } else { second }) == [99]
}
