// Each stretch of a ridge or a valley that bends has one lit flank.
import math { pi }
import server/scenarios
import ../folds { Kind }
import ../grid { Grid, Shape }
import ../main { brightnesses, with_tool }
import ../relief { Settings, bare_picture, plain }
import ../samples { Axis, PercentSteep, brightness, ground }
import ../steering { Azimuth }

test "past a bend of 14 degrees, a ridge or a valley keeps one lit flank" with scenarios {
  with_tool(() => {
    (base, sign) = each((500.0, 1.0), (700.0, -1.0))
    bent = ground(241, 211, (x, y) => {
      across = x - y - 0.25 * max(0.0, x + y - 300.0) - 0.5 * ((x + y) / 12.0).sin()
      base + 4.0 * sign * max(0.0, 50.0 - across.abs())
    })

    northeast = [(179, 157), (205, 173), (220, 182), (227, 187)]
    pairs = brightnesses(bent, "", northeast.flat_map(((x, y)) => [(x, y), (x - 12, y + 12)]))
    contrasts = pairs.chunks(2).map(pair => pair[0] - pair[1])

    // A valley's floor is in the lowlands, which have less contrast.
    least = if sign > 0.0 { 80 } else { 60 }
    expect contrasts.all(it => it >= least) or contrasts.all(it => it <= -least)
  })
}

test "past a pass at a bend, a ridge or a valley has one lit flank from top to bottom"
    with scenarios {
  with_tool(() => {
    southeast = [(320, 360), (335, 345), (345, 335), (360, 320)]
    northwest = [(104, 196), (124, 176), (134, 166), (154, 146)]
    (base, sign, bend, places) = each(
      (500.0, 1.0, 0.3, southeast),
      (820.0, -1.0, 0.3, southeast),
      (500.0, 1.0, 0.18, northwest),
    )
    notched = ground(401, 401, (x, y) => {
      flanks = 80.0 - (x - y + bend * max(0.0, 530.0 - x - y)).abs()
      pass = 64.0 + max(0.0, (x + y - 530.0).abs() - 14.0) / 2.0
      base + 4.0 * sign * max(0.0, min(flanks, pass))
    })

    across = brightnesses(notched, "", places)
    contrasts = across[..2].flat_map(first => across[2..].map(second => first - second))
    expect contrasts.all(it => it >= 100) or contrasts.all(it => it <= -100)
  })
}

// A lone ridge or valley with a bend in the middle of the grid. Its two stretches run `first` and
// `second` degrees clockwise from the light, and waver by a few degrees every `wave_cells`. A
// pass at the bend takes `percent_cut` off its height.
data Bent {
  kind: Kind,
  azimuth: Azimuth,
  first: Veer,
  second: Veer,
  waver: Waver,
  wave_cells: WaveCells,
  flank_cells: FlankCells,
  percent_cut: PercentCut,
  percent_steep: PercentSteep,
}

// Farther off the light than this, nothing is a close call.
type Veer = Int where -30 <= it <= 20
type Waver = Int where 0 <= it <= 5
type WaveCells = Int where 30 <= it <= 120
type FlankCells = Int where 15 <= it <= 55
type PercentCut = Int where 0 <= it <= 40

const bent_shape = Shape { columns: 301, rows: 301 }

fn Bent.terrain(self) -> Grid {
  axis = @toward_light()
  ground(bent_shape.columns, bent_shape.rows, (x, y) => {
    (right, forward) = (axis.right(x, y), axis.ahead(x, y))
    cells = F64(@flank_cells) - (right - @crest(forward)).abs()
    pass = F64(@flank_cells * (100 - @percent_cut)) / 100.0 + max(forward.abs() - 5.0, 0.0)
    4000.0 - F64(@kind.sign) * F64(@percent_steep) / 10.0 * max(min(cells, pass), 0.0)
  })
}

fn Bent.toward_light(self) -> Axis { Axis.through_middle(bent_shape.columns, F64(@azimuth)) }

// Returns how far to the right of the middle its crest is, this far toward the light.
fn Bent.crest(self, forward: F64) -> F64 {
  per_radian = F64(@wave_cells) / (2.0 * pi)
  forward * F64(if forward < 0.0 { @first } else { @second }).to_radians().tan()
    + F64(@waver).to_radians().tan() * per_radian * (forward / per_radian).sin()
}

// Returns the cell that's this share of the way down the right flank, or the left if it's negative.
fn Bent.cell_at(self, way_down: F64, forward: F64) -> Int {
  right = @crest(forward) + way_down * F64(@flank_cells)
  @toward_light().cell_at(bent_shape, right, forward)
}

test "each stretch of a bent ridge or valley has one lit flank, along it and from top to bottom" (
  bent: Bent,
) {
  set_time_limit(120s)

  expect_one_lit_flank(bent)
}

// Few drawn ones come so near to where a stretch could take either side.
test "each stretch has one lit flank, even if its bend makes the side a close call" {
  set_time_limit(120s)

  (kind, azimuth, first, waver, percent_cut) =
    each((folds.Kind.ridge, 315, 0, 0, 20), (folds.Kind.valley, 20, 12, 2, 0))
  expect_one_lit_flank(Bent {
    kind,
    azimuth,
    first,
    second: each(-17..=-9),
    waver,
    wave_cells: 50,
    flank_cells: 55,
    percent_cut,
    percent_steep: 50,
  })
}

fn expect_one_lit_flank(bent: Bent) {
  pixels = bare_picture(bent.terrain(), Settings { ..plain, azimuth: bent.azimuth }).pixels
  for stretch in [-1.0, 1.0] {
    // These start 25 cells past the bend, or past the end of the pass.
    start = 25 + bent.flank_cells * bent.percent_cut / 100
    contrasts = List
      .filled_by(16, at => stretch * F64(start + (100 - start) * at / 15))
      .flat_map(forward => {
        [0.2, 0.5, 0.8].map(way => {
          brightness(pixels[bent.cell_at(way, forward)])
            - brightness(pixels[bent.cell_at(-way, forward)])
        })
      })

    expect contrasts.all(it => it > 0) or contrasts.all(it => it < 0)
  }
}
