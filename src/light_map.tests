import ./light { MaxTurn }
import ./samples { ground, roof, with_gaps }
import ./slopes

fn picture_of(terrain: Grid, max_turn: MaxTurn) -> Text {
  lines = skeleton.find(terrain, slopes.measure(terrain), 4)
  svg(terrain, lines, Light(terrain.shape, lines, 4, 0, max_turn))
}

// Returns the outlines of the path whose tag has this text in it, or none if there's no such path.
fn path_of(picture: Str, mark: Str) -> Text? {
  tag = try picture.replace("'", "\"")
    .split('<')
    .map(it => copy it)
    .first_where(it => it.starts_with("path") and it.contains(mark))
  copy (try tag.cut_text(` d="`).1).cut('"').0
}

test "shows a ridge, and the turn along it" {
  picture = picture_of(roof(0.0, 0.5), 30)
  ridges = path_of(picture, "ridges") else panic("expected a path")
  expect ridges.starts_with("M30.5 59.5L30.5 56.5L") and ridges.ends_with("L30.5 1.5")
  expect path_of(picture, "valleys") == ""
  expect path_of(picture, shade_color(-shades)) is not none
  for shade in 1..=shades { expect path_of(picture, shade_color(shade)) is none }
  expect picture.contains("The light comes from 0°, and may turn 30° either way.")
}

test "with no turn allowed, it's all one shade and every arrow points away from the light" {
  picture = picture_of(roof(0.0, 0.5), 0)
  expect path_of(picture, shade_color(0))
    == List.filled_by(61, y => rectangle(0, y, 61, y + 1)).join("")
  expect arrow(10.0, 10.0, 4.0, 0.0).starts_with("M10.00 8.00L10.00 12.00")
  expect arrow(10.0, 10.0, 4.0, 270.0).starts_with("M8.00 10.00L12.00 10.00")
}

test "every gap is marked, even in a grid that's finer than the tiles" {
  picture = picture_of(with_gaps(ground(1001, 2, (_, _) => 5.0), [0, 1, 2001]), 30)
  expect path_of(picture, "gaps") == "M0 0H2V1H0zM1000 1H1001V2H1000z"
}
