// Follows crests and valley floors from cell to cell, and keeps the long and sharp ones as the main
// ridges and valleys.
import parallel
import shading { Vec2, Vec3, vec2 }
import ./flanks { Flanks }
import ./folds { BroadGround, Fold, Kind, Scale }
import ./grid { Grid, Shape, Side }
import ./section
import ./slopes { Slope }

// One cell of a line. On a broad line, `feet` says how many cells away its flanks end, against
// `fold.across` and along it. `difference` is how they differ, as `section.difference` gives it.
pub data Station {
  x: Int,
  y: Int,
  fold: Fold,
  feet: (i32, i32) = (0, 0),
  difference: Vec3 = Vec3.zero(),
}

// The stations are in order along the line. They're cells of the ground that it was found on, which
// are `span` of the grid's cells across. A line is narrow if that's 1, and otherwise broad.
// It's doubtful if it may only be an effect of the grid's edge or a gap.
pub data Line { kind: Kind, span: Side, stations: List<Station>, is_doubtful: Bool = false }

// A line has to be this sharp somewhere, and is then followed while it's at least faint.
const clear_sharpness: F32 = 0.08
const faint_sharpness: F32 = 0.03

// The shortest main lines, in multiples of the scale. A broad one may be found on ground that's
// blurred by a quarter of its width, and has to count if it's only as long as it's wide.
const min_length = 3
const min_broad_length = 2

// The widest ridge or valley that has to be found, in metres. An eighth of it is scale enough.
const widest = 4000.0

// The cosine of the sharpest corner that a line turns between two stations, 40 degrees.
const min_alignment: F32 = 0.766

// How many cells ahead to look for the next station, so that a notch doesn't end a ridge.
const max_stride = 3

// Searches at the user's scale, then at twice that, and so on, and returns the lines in that order.
pub fn find(terrain: Grid, measured: [Slope?], scale: Scale) -> List<Line> {
  var ground = BroadGround(terrain, measured, scale)
  var lines = Kind.all.flat_map(kind => narrow_lines(ground, kind))
  compare_flanks(edit lines, terrain, measured, ground)
  while F64(ground.span * scale) * terrain.placement.cell_size < widest / 8.0
      and min(ground.shape.columns, ground.shape.rows) > 2 * scale {
    coarse = ground.coarser()
    var broad = Kind.all.flat_map(kind => broad_lines(coarse, ground, kind))
    compare_flanks(edit broad, terrain, measured, coarse)
    lines += broad
    ground = coarse
  }

  lines
}

fn narrow_lines(ground: BroadGround, kind: Kind) -> List<Line> {
  var tracer = Tracer { shape: ground.shape, unused: ground.center_lines(kind, faint_sharpness) }
  tracer.trace_all(min_length * (ground.scale + 1)).map(stations => {
    is_doubtful = not stations.any(it => ground.is_beyond_doubt(it.x, it.y, kind))
    Line { kind, span: 1, stations, is_doubtful }
  })
}

fn broad_lines(ground: BroadGround, finer: BroadGround, kind: Kind) -> List<Line> {
  centers = ground.center_lines(kind, faint_sharpness)
  unused = parallel.filled_by(centers.size, cell => {
    fold = try centers[cell]
    grade = Flanks(finer, ground.shape.x(cell), ground.shape.y(cell), kind, fold.across).grade()

    // A line that started where the ground barely bends enough would keep breaking off.
    sharpness = min(grade, 2.25 * fold.sharpness)
    if sharpness >= faint_sharpness { some(Fold { ..fold, sharpness }) } else { none }
  })

  var tracer = Tracer { shape: ground.shape, unused }
  traced = tracer.trace_all(min_broad_length * (ground.scale + 1))
    .filter(stations => stations.any(it => ground.is_beyond_doubt(it.x, it.y, kind)))

  parallel.map(traced, stations => {
    Line { kind, span: ground.span, stations: stations.map(it => it.with_flanks(finer, kind)) }
  })
}

fn Station.with_flanks(self, finer: BroadGround, kind: Kind) -> Station {
  flanks = Flanks(finer, @x, @y, kind, @fold.across)
  Station { ..self, fold: Fold { ..@fold, across: flanks.across() }, feet: flanks.feet() }
}

fn compare_flanks(edit lines: [Line], terrain: Grid, measured: [Slope?], ground: BroadGround) {
  lines.parallel_each((_, edit line) => {
    for edit it in line.stations {
      it.difference =
        section.difference(terrain, measured, ground, it.x, it.y, line.kind, it.fold.across)
    }
  })
}

// A ridge is found at every scale that suits it. This keeps only those stretches of a broad line
// that no narrower one shows, if they're long enough. The lines have to be in `find`'s order.
pub fn without_repeats(shape: Shape, lines: [Line], scale: Scale) -> List<Line> {
  lines.chunks_by(line => (line.span, line.kind)).flat_map(group => {
    (span, kind) = (group[0].span, group[0].kind)
    if span == 1 { return copy group }

    coarse = shape.coarser(span)
    var narrower = Tracer { shape: coarse, unused: List.filled(coarse.size(), none) }
    for line in lines {
      if line.kind != kind or line.span >= span { continue }
      for station in line.stations {
        cell = coarse.cell(station.x * line.span / span, station.y * line.span / span)
        narrower.unused[cell] = station.fold
      }
    }

    group.flat_map(line => {
      line.stations
        .split_where(station => narrower.runs_beside(station, scale + 2))
        .filter(stretch => stretch.size >= min_broad_length * (scale + 1))
        .map(stretch => Line { kind, span, stations: copy stretch })
    })
  })
}

// Blurring moves a lopsided crest sideways, and merges two that are close, so this looks across.
fn Tracer.runs_beside(self, station: Station, reach: Int) -> Bool {
  for dy in -reach..=reach {
    for dx in -reach..=reach {
      other = @station_at(station.x + dx, station.y + dy) else continue
      step = vec2(F32(dx), F32(dy))
      is_beside = step.dot(station.along()).abs() <= 1.0 and step.length() <= F32(reach)
      if is_beside and other.along().dot(station.along()).abs() >= min_alignment { return true }
    }
  }

  false
}

// Returns the direction that the line runs in here, from -90 to 90 degrees clockwise from north.
pub fn Station.bearing(self) -> F32 { (@fold.across.y / @fold.across.x).atan().to_degrees() }

// `unused` has the center cells that no line has passed through or beside yet.
type Tracer { shape: Shape, unused: List<Fold?> }

// Starts from the sharpest cells, so that a main ridge runs on through a fork and its spurs end
// there.
fn Tracer.trace_all(edit self, min_stations: Int) -> List<List<Station>> {
  var starts = List<Station>()
  for cell, fold in @unused {
    if fold is some(known) and known.sharpness >= clear_sharpness {
      starts.push(Station { x: @shape.x(cell), y: @shape.y(cell), fold: known })
    }
  }

  starts.sort_by(start => -start.fold.sharpness)
  var lines = List<List<Station>>()
  for start in starts {
    if @station_at(start.x, start.y) is none { continue }
    stations = @trace_through(start)
    if stations.size >= min_stations { lines.push(stations) }
  }

  lines
}

fn Tracer.trace_through(edit self, start: Station) -> List<Station> {
  @use_up(start.x, start.y)
  behind = @follow(start, start.along().scale(-1.0))
  stations = behind.reversed() + [start] + @follow(start, start.along())

  // A center line can be two cells wide, and the other half mustn't become a second line.
  for station in stations {
    for dy in -1..=1 {
      for dx in -1..=1 { @use_up(station.x + dx, station.y + dy) }
    }
  }

  stations
}

fn Tracer.follow(edit self, start: Station, first_heading: Vec2) -> List<Station> {
  var stations = List<Station>(), here = start, heading = first_heading
  while @next_station(here, heading) is some(next) {
    @use_up(next.x, next.y)
    stations.push(next)
    here = next
    heading = next.along().scale(shading.sign(next.along().dot(heading)))
  }

  stations
}

// Returns the nearest unused cell ahead whose fold runs the same way. Of those that are equally
// near, it takes the one that's straightest ahead.
fn Tracer.next_station(self, here: Station, heading: Vec2) -> Station? {
  for stride in 1..=max_stride {
    var best: Station? = none, best_alignment: F32 = 0.5
    for dy in -stride..=stride {
      for dx in -stride..=stride {
        next = @station_at(here.x + dx, here.y + dy) else continue
        alignment = vec2(F32(dx), F32(dy)).normalize_or_zero().dot(heading)
        if alignment > best_alignment and next.along().dot(heading).abs() >= min_alignment {
          best = next
          best_alignment = alignment
        }
      }
    }

    if best is not none { return best }
  }

  none
}

fn Station.along(self) -> Vec2 { vec2(@fold.across.y, -@fold.across.x) }

fn Tracer.station_at(self, x: Int, y: Int) -> Station? {
  if not @shape.has(x, y) { return none }
  Station { x, y, fold: try @unused[@shape.cell(x, y)] }
}

fn Tracer.use_up(edit self, x: Int, y: Int) {
  if @shape.has(x, y) { @unused[@shape.cell(x, y)] = none }
}
