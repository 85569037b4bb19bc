// Looks at the ground with its small bumps blurred away, and finds the cells that lie on the crest
// of a ridge or the floor of a valley.
import parallel
import shading { Vec2, vec2 }
import ./blur
import ./grid { Extent, Grid, Shape }
import ./slopes { Slope }

// A valley is a ridge upside down. `sign` turns the ground so that either one bends upward.
pub table Kind | sign: F32 {
  ridge        | -1.0
  valley       | 1.0
}

// Folds that are much narrower than this many cells count as bumps.
pub type Scale = Int where 1 <= it <= 200

// `across` is a unit vector at right angles to the fold. `sharpness` is about the grade of its two
// flanks at `half_width` from its center, so 0.1 is a gentle fold and 1 is a knife edge.
pub data Fold { across: Vec2, sharpness: F32 }

pub fn Fold.along(self) -> Vec2 { vec2(@across.y, -@across.x) }

// The cosine of 40 degrees, which is the sharpest corner that a line turns from cell to cell.
const min_alignment: F32 = 0.766

// True if it runs nearly in this direction, or the opposite one.
pub fn Fold.runs_along(self, heading: Vec2) -> Bool { @along().dot(heading).abs() >= min_alignment }

// The grades toward the east and the south, for each cell that has a slope or is in a narrow gap.
// Each cell is `span` of the height grid's cells across, and `scale` counts these larger cells.
pub type BroadGround {
  pub readonly shape: Shape,
  pub readonly span: Extent,
  pub readonly scale: Scale,
  grades: List<Vec2?>,
}

// Wide gaps are left out of the average, so the rim of one or of the grid isn't taken for a fold.
pub fn BroadGround.new(terrain: Grid, measured: [Slope?], scale: Scale) -> BroadGround {
  shape = terrain.shape
  bridges = bridges_over_gaps(shape, measured, 2 * scale)
  blurred =
    Blurred(shape, measured, bridges, scale, slope => vec2(F32(slope.east), F32(slope.south)))
  grade_per_rise = slopes.grade_per_rise(terrain)
  grades = parallel.filled_by(shape.size(), cell => {
    if measured[cell] is none and not bridges.has(cell) { return none }
    some(blurred.total(cell).scale(grade_per_rise / blurred.weights[cell]))
  })

  BroadGround { shape, span: 1, scale, grades }
}

// Returns the ground blurred twice as far, on cells that are twice as wide. It has a quarter as
// many cells, so searching every coarser ground takes about a third as long as searching the first.
// No more gaps are bridged, since a bridge that wide can make a ridge of its own.
pub fn BroadGround.coarser(self) -> BroadGround {
  shape = @shape.coarser(2)
  merged = parallel.filled_by(shape.size(), cell => {
    @mean_of_four(2 * shape.x(cell), 2 * shape.y(cell))
  })

  blurred = Blurred(shape, merged, bridges: Map(), scale: @scale, as_vector: grade => grade)
  grades = parallel.filled_by(shape.size(), cell => {
    merged[cell].map(_ => blurred.total(cell) / blurred.weights[cell])
  })

  BroadGround { shape, span: 2 * @span, scale: @scale, grades }
}

fn BroadGround.mean_of_four(self, left: Int, top: Int) -> Vec2? {
  var total = vec2(0.0, 0.0), count = 0
  for y in top..top + 2 {
    for x in left..left + 2 {
      total += @grade_at(x, y) else continue
      count += 1
    }
  }

  if count > 0 { total / F32(count) } else { none }
}

// A blurred layer of slopes or grades, in which gaps count as zero. `weights` says how much of
// what's around a cell is known, so dividing by it gives the average.
type Blurred { weights: List<F32>, east: List<F32>, south: List<F32> }

fn Blurred.new<T: Copy>(
  shape: Shape,
  known: [T?],
  bridges: Map<Int, T>,
  scale: Scale,
  as_vector: fn(T) -> Vec2,
) -> Blurred {
  Blurred {
    weights: blurred_part(shape, known, bridges, scale, _ => 1.0),
    east: blurred_part(shape, known, bridges, scale, it => as_vector(it).x),
    south: blurred_part(shape, known, bridges, scale, it => as_vector(it).y),
  }
}

fn Blurred.total(self, cell: Size) -> Vec2 { vec2(@east[cell], @south[cell]) }

fn blurred_part<T: Copy>(
  shape: Shape,
  known: [T?],
  bridges: Map<Int, T>,
  scale: Scale,
  part: fn(T) -> F32,
) -> List<F32> {
  var values = known.map(it => it.map(part) else 0.0)
  for cell, bridge in bridges { values[cell] = part(bridge) }
  blur.blurred(shape, values, scale)
}

// Returns a slope for each cell in a gap that's at most `widest` cells across, along its row or its
// column. Without these, a few missing heights would cut a ridge into pieces too short to count.
// They only guide the search for folds, and are never shaded.
fn bridges_over_gaps(shape: Shape, measured: [Slope?], widest: Int) -> Map<Int, Slope> {
  var bridges = Map<Int, Slope>()
  for y in 0..shape.rows {
    for x in 0..shape.columns {
      cell = shape.cell(x, y)
      bridge_back(edit bridges, measured, cell, 1, min(x, widest + 1))
      bridge_back(edit bridges, measured, cell, shape.columns, min(y, widest + 1))
    }
  }

  bridges
}

// Looks back from a known slope for the one before it, and fills any cells between them. The slope
// changes evenly across the gap, since an average of the ground around it would add a bend.
inline fn bridge_back(
  edit bridges: Map<Int, Slope>,
  measured: [Slope?],
  cell: Size,
  stride: Int,
  farthest: Int,
) {
  near = measured[cell] else return
  for steps in 1..=farthest {
    far = measured[cell - steps * stride] else continue
    for back in 1..steps {
      bridges[cell - back * stride] = Slope {
        east: i32(near.east + (Int(far.east) - near.east) * back / steps),
        south: i32(near.south + (Int(far.south) - near.south) * back / steps),
      }
    }

    return
  }
}

// Returns the fold at each cell on its center line, if it's at least that sharp.
pub fn BroadGround.center_lines(self, kind: Kind, min_sharpness: F32) -> List<Fold?> {
  parallel.filled_by(@shape.size(), cell => {
    (x, y) = (@shape.x(cell), @shape.y(cell))
    fold = try @fold_at(x, y, kind)
    if fold.sharpness >= min_sharpness and @is_center(x, y, kind, fold) { some(fold) } else { none }
  })
}

pub fn BroadGround.grade_at(self, x: Int, y: Int) -> Vec2? {
  if @shape.has(x, y) { @grades[@shape.cell(x, y)] } else { none }
}

// Finds the direction in which the ground bends most, as an eigenvector of its second derivatives.
fn BroadGround.fold_at(self, x: Int, y: Int, kind: Kind) -> Fold? {
  eastward = (try @grade_at(x + 1, y) - try @grade_at(x - 1, y)).scale(kind.sign / 2.0)
  southward = (try @grade_at(x, y + 1) - try @grade_at(x, y - 1)).scale(kind.sign / 2.0)
  twist = vec2(eastward.x - southward.y, eastward.y + southward.x)
  bend = (eastward.x + southward.y + twist.length()) / 2.0
  Fold { across: shading.direction(twist.y.atan2(twist.x) / 2.0), sharpness: bend * @half_width() }
}

// True if there's a fold here that neither the grid's edge nor a wide gap can account for.
pub fn BroadGround.is_beyond_doubt(self, x: Int, y: Int, kind: Kind) -> Bool {
  @is_elongated(x, y, kind) and @has_two_flanks(x, y, kind)
}

// The distances below are in half widths. The blur feels an edge or a gap from `edge_reach` away. A
// fold needs ground for `room_along` ahead and behind, and near an edge for `room_across` to each
// side. More room means fewer false lines, but loses true ones that the edge cuts short.
const edge_reach: F32 = 2.5
const room_along: F32 = 1.4
const room_across: F32 = 1.0

// The blur is one-sided near the grid's edge or a wide gap, which makes a round hill seem to have
// ridges that run out to there. A true fold goes on ahead and behind, and bends far less that way.
fn BroadGround.is_elongated(self, x: Int, y: Int, kind: Kind) -> Bool {
  fold = @fold_at(x, y, kind) else return false
  lengthwise = @fold_at(x, y, if kind == :ridge { :valley } else { :ridge }) else return false
  -lengthwise.sharpness <= fold.sharpness / 2.0 and @has_room(x, y, fold, room_along, 0.0)
}

// Each flank is tried this many half widths out, and must have gained this share of the fold's
// sharpness by then. An even bend gains a share that equals the distance, so the rest allows for a
// lopsided fold.
const flank_distance: F32 = 0.6
const min_flank_gain: F32 = 0.25

// Near an edge, this share of the grade along a fold may seem to cross it. More would lose true
// ridges that climb steeply there.
const edge_twist: F32 = 0.15

// That blur also twists a cone's folds by a few degrees, most of all in a corner, so that some of
// its grade seems to cross them. A true fold gains more cross grade than that, toward both sides.
fn BroadGround.has_two_flanks(self, x: Int, y: Int, kind: Kind) -> Bool {
  fold = @fold_at(x, y, kind) else return false
  grade = @grade_at(x, y) else return false

  // On coarse ground, much of the grid is near an edge, and a fold there has more to show.
  is_near_edge = @span > 1 and not @has_room(x, y, fold, edge_reach, edge_reach)
  if is_near_edge and not @has_room(x, y, fold, room_along, room_across) { return false }
  twist: F32 = if is_near_edge { edge_twist } else { 0.0 }
  least = min_flank_gain * fold.sharpness + twist * grade.cross(fold.across).abs()
  [fold.across, -fold.across].all(outward => {
    (flank_x, flank_y) = cell_at(x, y, outward.scale(flank_distance * @half_width()))
    there = @cross_grade(flank_x, flank_y, kind, outward) else return false
    there - kind.sign * grade.dot(outward) >= least
  })
}

// True if there's ground at the corners of a box around a fold, this many half widths along it and
// across it.
fn BroadGround.has_room(self, x: Int, y: Int, fold: Fold, along: F32, across: F32) -> Bool {
  (ahead, aside) = (fold.across.perpendicular().scale(along), fold.across.scale(across))
  [ahead + aside, ahead - aside, aside - ahead, -aside - ahead].all(corner => {
    (far_x, far_y) = cell_at(x, y, corner.scale(@half_width()))
    @grade_at(far_x, far_y) is not none
  })
}

// The blur spreads a sharp fold's change of grade over twice this many cells.
fn BroadGround.half_width(self) -> F32 { 1.25 * (F32(@scale) + 0.5) }

// The share of the change that its bend suggests, which a center has to show. Less would let a
// cone's flanks through, and more would break a line where it curves.
const min_center_change: F32 = 0.3

// How many steps from a center the zero may be. It's a little over a half, since a line that's two
// cells wide in places does less harm than one with holes.
const max_center_offset: F32 = 0.6

// On the center line, the grade across the fold passes through zero. On a cone it's zero all over,
// so it also has to change from one side to the other by a fair share of what the bend suggests.
fn BroadGround.is_center(self, x: Int, y: Int, kind: Kind, fold: Fold) -> Bool {
  (dx, dy) = nearest_step(fold.across)
  here = @cross_grade(x, y, kind, fold.across) else return false
  before = @cross_grade(x - dx, y - dy, kind, fold.across) else return false
  after = @cross_grade(x + dx, y + dy, kind, fold.across) else return false
  change = (after - before) / 2.0
  change >= min_center_change * fold.sharpness / @half_width()
    and here.abs() <= max_center_offset * change
}

// Returns the grade across a cell's own fold, in the sense that's nearer to `toward`.
fn BroadGround.cross_grade(self, x: Int, y: Int, kind: Kind, toward: Vec2) -> F32? {
  across = (try @fold_at(x, y, kind)).across
  kind.sign * shading.sign(across.dot(toward)) * (try @grade_at(x, y)).dot(across)
}

// Returns the column and the row that are this far from the middle of a cell.
pub fn cell_at(x: Int, y: Int, offset: Vec2) -> (Int, Int) {
  (x + whole(offset.x), y + whole(offset.y))
}

fn whole(cells: F32) -> Int {
  cells.round().to_int() else panic("a fold's direction is finite")
}

// Returns the step to the one of a cell's eight neighbors that lies most nearly in this direction.
pub fn nearest_step(direction: Vec2) -> (Int, Int) {
  (step_along(direction.x), step_along(direction.y))
}

fn step_along(part: F32) -> Int {
  sine_of_half_an_octant: F32 = 0.3827
  if part > sine_of_half_an_octant { 1 } else if part < -sine_of_half_an_octant { -1 } else { 0 }
}
