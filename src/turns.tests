type Angle = Int where -90 <= it <= 90

// Returns the side of a long stretch at this angle, on a line that mostly takes the `usual` one.
fn side_for(angle: Angle, usual: Side, max_turn: MaxTurn) -> Side {
  sides.favored_by(sides.Course { angle: F32(angle), skew: 0.0 }.leaning(usual, max_turn))
}

test "no request hides its own line more, or asks for more than is allowed" (
  angle: Angle,
  side: Side,
  max_turn: MaxTurn,
) {
  turn = wanted_turn(F32(angle), side_for(angle, side, max_turn), max_turn, 0.0)
  expect turn.abs() <= F32(max_turn)
  expect F32(angle).abs() <= (F32(angle) - turn).abs() <= 90.0
}

test "a request stays within the limit, and shows its line as well, whatever the broader turn" (
  angle: Angle,
  side: Side,
  max_turn: MaxTurn,
  broader: Angle,
) {
  own_side = side_for(angle, side, max_turn)
  turn = wanted_turn(F32(angle), own_side, max_turn, F32(broader.clamp(-max_turn, max_turn)))
  alone = wanted_turn(F32(angle), own_side, max_turn, 0.0)
  expect turn.abs() <= F32(max_turn)
  expect min((F32(angle) - alone).abs(), 50.0) <= (F32(angle) - turn).abs() <= 130.0
  expect (F32(angle) - turn) * (F32(angle) - alone) >= 0.0
}
