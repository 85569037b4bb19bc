// Turning the light doesn't hide a ridge or a valley that has a cliff on one side.
import server/scenarios
import ../folds { Kind }
import ../grid { Grid, Shape }
import ../main { brightnesses, with_tool }
import ../relief { Settings, bare_picture, plain }
import ../samples { Axis, brightness, ground }
import ../steering { Azimuth }

test "turning the light doesn't hide a cliff, on either side of a ridge" with scenarios {
  with_tool(() => {
    (mirror, places) = each((1.0, [(65, 70), (103, 37)]), (-1.0, [(70, 65), (37, 103)]))
    ridge = ground(141, 141, (x, y) => {
      500.0 + max(0.0, 200.0 + min(20.0 * mirror * (x - y), -1.5 * mirror * (x - y)))
    })

    halfway = brightnesses(ridge, "", places)
    expect halfway[1] - halfway[0] >= 207
  })
}

test "turning the light doesn't hide a valley's steep wall, on either side" with scenarios {
  with_tool(() => {
    (mirror, places) = each((1.0, [(115, 50), (60, 50)]), (-1.0, [(25, 50), (80, 50)]))
    gorge = ground(141, 101, (x, _) => {
      across = mirror * (x - 70.0) - 40.0
      min(700.0, 550.0 + max(15.0 * across, -1.5 * across))
    })

    halfway = brightnesses(gorge, "--azimuth 0", places)
    expect halfway[1] - halfway[0] >= 151
  })
}

test "a cliff that's well below a gentle top shows at least as well as under plain shading" {
  (sign, mirror) = (each(1.0, -1.0), each(1.0, -1.0))
  crest = Axis.through_middle(161, F64(each(-11, -7, 0, 7, 11)))
  (top_cells, cliff_cells) = each((10.0, 4.0), (26.0, 6.0))
  terrain = ground(161, 161, (x, y) => {
    out = mirror * crest.right(x, y)
    below_top = max(2.0 * out.abs(), 2.0 * top_cells + 17.0 * (out - top_cells))
    2000.0 - sign * min(below_top, 2.0 * top_cells + 17.0 * cliff_cells)
  })

  [turned, fixed] = [35, 0].map(max_turn => {
    pixels = bare_picture(terrain, Settings { ..plain, azimuth: 0, max_turn }).pixels
    [cliff, gentle] = [top_cells + cliff_cells / 2.0, -20.0].map(out => {
      brightness(pixels[crest.cell_at(terrain.shape, mirror * out, 0.0)])
    }) else panic("a map keeps its size")

    (cliff - gentle).abs()
  }) else panic("a map keeps its size")

  expect turned >= fixed
}

// A lone, straight ridge or valley on a plain, with a steep flank and a gentler one. Its crest runs
// through the middle of the grid, `aside` degrees clockwise from the light.
data Lopsided {
  kind: Kind,
  azimuth: Azimuth,
  aside: Aside,
  is_steep_on_right: Bool,
  degrees_steep: DegreesSteep,
  percent_gentle: PercentGentle,
  gentle_cells: GentleCells,
}

type Aside = Int where -90 <= it <= 90
type DegreesSteep = Int where 50 <= it <= 86
type PercentGentle = Int where 5 <= it <= 100

// The upper end only keeps the tests quick.
type GentleCells = Int where 12 <= it <= 70

const lopsided_shape = Shape { columns: 161, rows: 161 }

fn Lopsided.terrain(self) -> Grid {
  (steep, gentle) = (@height() / @steep_cells(), @height() / F64(@gentle_cells))
  ground(lopsided_shape.columns, lopsided_shape.rows, (x, y) => {
    out = @toward_steep() * @crest().right(x, y)
    4000.0 - F64(@kind.sign) * max(0.0, @height() + min(-steep * out, gentle * out))
  })
}

// Returns the cells that are halfway down the steep flank and the gentle one, this far ahead.
fn Lopsided.halfway_down(self, forward: F64) -> (Int, Int) {
  (@cell_at(@steep_cells() / 2.0, forward), @cell_at(F64(@gentle_cells) / -2.0, forward))
}

fn Lopsided.cell_at(self, out: F64, forward: F64) -> Int {
  @crest().cell_at(lopsided_shape, @toward_steep() * out, forward)
}

fn Lopsided.crest(self) -> Axis {
  Axis.through_middle(lopsided_shape.columns, F64(@azimuth + @aside))
}

fn Lopsided.toward_steep(self) -> F64 {
  if @is_steep_on_right { 1.0 } else { -1.0 }
}

fn Lopsided.height(self) -> F64 { F64(@gentle_cells * @percent_gentle) / 10.0 }

fn Lopsided.steep_cells(self) -> F64 { @height() / 10.0 / F64(@degrees_steep).to_radians().tan() }

// A thinner cliff is a staircase of cells that face different ways, and one turn can't suit them
// all.
type WithWideCliff = Lopsided where it.steep_cells() >= 2.0

test "a lone ridge or valley with a cliff on one side shows at least as well as under plain shading" (
  lopsided: WithWideCliff,
) {
  set_time_limit(120s)

  expect_no_less_contrast(lopsided)
}

// No rule covers cliffs this thin, but these do show, and should go on doing so.
test "a fixed range of cliffs under two cells wide show at least as well as under plain shading" {
  set_time_limit(120s)

  // These are 0.8, 1.1, 1.4 and 1.8 cells wide.
  (degrees_steep, percent_gentle, gentle_cells) =
    each((75, 21, 14), (86, 40, 40), (50, 13, 13), (65, 15, 26))
  expect_no_less_contrast(Lopsided {
    kind: each(Kind.all),
    azimuth: each(0, 315),
    aside: each(-60, -30, -15, 0, 15, 30, 60, 90),
    is_steep_on_right: each(true, false),
    degrees_steep,
    percent_gentle,
    gentle_cells,
  })
}

test "three thin cliffs that were once hidden show at least as well as under plain shading" {
  (kind, azimuth, aside, degrees_steep, percent_gentle, gentle_cells) = each(
    (Kind.valley, 24, 10, 50, 13, 13),
    (Kind.ridge, 315, 1, 75, 21, 14),
    (Kind.valley, 245, 5, 50, 7, 14),
  )
  expect_no_less_contrast(Lopsided {
    kind,
    azimuth,
    aside,
    is_steep_on_right: each(true, false),
    degrees_steep,
    percent_gentle,
    gentle_cells,
  })
}

fn expect_no_less_contrast(lopsided: Lopsided) {
  (terrain, settings) = (lopsided.terrain(), Settings { ..plain, azimuth: lopsided.azimuth })
  turned = bare_picture(terrain, settings).pixels
  fixed = bare_picture(terrain, Settings { ..settings, max_turn: 0 }).pixels
  for forward in [-30.0, 0.0, 30.0] {
    (steep, gentle) = lopsided.halfway_down(forward)
    expect (brightness(turned[steep]) - brightness(turned[gentle])).abs()
      >= (brightness(fixed[steep]) - brightness(fixed[gentle])).abs()
  }
}
