// Finds the main ridges and valleys, narrow and broad, and measures their flanks.
import parallel
import shading { Vec3, vec2 }
import ./flanks { Flanks }
import ./folds { BroadGround, Fold, Kind, Scale }
import ./grid { Extent, Grid, Shape }
import ./section
import ./slopes { Slope }
import ./tracer { Center, Trace }

// One cell of a line. `feet` says how many cells away a broad line's flanks end, against
// `fold.across` and along it, and is none on a narrow line. `difference` is how its flanks differ,
// as `section.difference` gives it.
pub data Station { x: Int, y: Int, fold: Fold, feet: (i32, i32)?, difference: Vec3 }

// The stations are in order along the line. They're cells of the ground that it was found on, which
// are `span` of the grid's cells across. A line is narrow if that's 1, and otherwise broad.
pub data Line { kind: Kind, span: Extent, stations: List<Station> }

// The lines are in order from narrow to broad. A doubtful trace makes none, since it mustn't turn
// the light or be drawn. But it does no harm to keep one crisp, so `crests` has all of the narrow
// traces. If a broad line has a crest or a floor to keep, it has a narrow trace too.
pub data Skeleton { lines: List<Line>, crests: List<Trace> }

// A line is followed for as long as it's this sharp.
const faint_sharpness: F32 = 0.03

// The shortest main lines, in multiples of the scale. A broad one may be found on ground that's
// blurred by a quarter of its width, and has to count if it's only as long as it's wide.
const min_length = 3
const min_broad_length = 2

// The widest ridge or valley that has to be found, in metres. An eighth of it is scale enough.
const widest = 4000.0

// Searches at the user's scale, then at twice that, and so on.
pub fn find(terrain: Grid, measured: [Slope?], scale: Scale) -> Skeleton {
  var ground = BroadGround(terrain, measured, scale)
  crests = Kind.all.flat_map(kind => narrow_traces(ground, kind))
  var lines = lines_along(crests, terrain, measured, ground, flanks_at: (_, _) => none)
  while F64(ground.span * scale) * terrain.placement.cell_size < widest / 8.0
      and min(ground.shape.columns, ground.shape.rows) > 2 * scale {
    coarse = ground.coarser()
    broad = Kind.all.flat_map(kind => broad_traces(coarse, ground, kind))
    lines += lines_along(broad, terrain, measured, coarse, flanks_at: (center, kind) => {
      Flanks(ground, center.x, center.y, kind, center.fold.across)
    })

    ground = coarse
  }

  Skeleton { lines, crests }
}

fn narrow_traces(ground: BroadGround, kind: Kind) -> List<Trace> {
  centers = ground.center_lines(kind, faint_sharpness)
  tracer.trace_all(ground.shape, kind, centers, min_length * (ground.scale + 1))
}

fn broad_traces(ground: BroadGround, finer: BroadGround, kind: Kind) -> List<Trace> {
  centers = ground.center_lines(kind, faint_sharpness)
  flanked = parallel.filled_by(centers.size, cell => {
    fold = try centers[cell]
    grade = Flanks(finer, ground.shape.x(cell), ground.shape.y(cell), kind, fold.across).grade()

    // A line that started where the ground barely bends enough would keep breaking off.
    sharpness = min(grade, 2.25 * fold.sharpness)
    if sharpness >= faint_sharpness { some(Fold { ..fold, sharpness }) } else { none }
  })

  tracer.trace_all(ground.shape, kind, flanked, min_broad_length * (ground.scale + 1))
}

// True if it may only be an effect of the grid's edge or a gap.
fn is_doubtful(trace: Trace, ground: BroadGround) -> Bool {
  not trace.centers.any(it => ground.is_beyond_doubt(it.x, it.y, trace.kind))
}

// Returns a line for each trace on this ground that isn't doubtful. Only a broad one's flanks are
// walked down, so `flanks_at` returns none on a narrow one.
fn lines_along(
  traces: [Trace],
  terrain: Grid,
  measured: [Slope?],
  ground: BroadGround,
  flanks_at: fn(Center, Kind) -> Flanks?,
) -> List<Line> {
  parallel.map(traces.filter(trace => not is_doubtful(trace, ground)), trace => {
    stations = trace.centers.map(center => {
      Center { x, y, fold } = center
      flanks = flanks_at(center, trace.kind)
      across = flanks?.across() else fold.across
      difference = section.difference(terrain, measured, ground, x, y, trace.kind, across)
      Station { x, y, fold: Fold { ..fold, across }, feet: flanks?.feet(), difference }
    })

    Line { kind: trace.kind, span: ground.span, stations }
  })
}

// A ridge is found at every scale that suits it. This keeps only those stretches of a broad line
// that no narrower one shows, if they're long enough. The lines have to be in `find`'s order.
pub fn without_repeats(shape: Shape, lines: [Line], scale: Scale) -> List<Line> {
  lines.chunks_by(line => (line.span, line.kind)).flat_map(group => {
    (span, kind) = (group[0].span, group[0].kind)
    if span == 1 { return copy group }

    narrower = NarrowerLines(shape, lines, span, kind)
    group.flat_map(line => {
      line.stations
        .split_where(station => narrower.run_beside(station, scale + 2))
        .filter(stretch => stretch.size >= min_broad_length * (scale + 1))
        .map(stretch => Line { kind, span, stations: copy stretch })
    })
  })
}

// The folds of the lines that are narrower than some span, on the ground of that span.
type NarrowerLines { shape: Shape, folds: List<Fold?> }

fn NarrowerLines.new(shape: Shape, lines: [Line], span: Extent, kind: Kind) -> NarrowerLines {
  coarse = shape.coarser(span)
  var folds: List<Fold?> = List.filled(coarse.size(), none)
  for line in lines {
    if line.kind != kind or line.span >= span { continue }
    for it in line.stations {
      folds[coarse.cell(it.x * line.span / span, it.y * line.span / span)] = it.fold
    }
  }

  NarrowerLines { shape: coarse, folds }
}

// Blurring moves a lopsided crest sideways, and merges two that are close, so this looks across.
fn NarrowerLines.run_beside(self, station: Station, reach: Int) -> Bool {
  along = station.fold.along()
  for dy in -reach..=reach {
    for dx in -reach..=reach {
      (x, y) = (station.x + dx, station.y + dy)
      if not @shape.has(x, y) { continue }
      fold = @folds[@shape.cell(x, y)] else continue
      step = vec2(F32(dx), F32(dy))
      is_beside = step.dot(along).abs() <= 1.0 and step.length() <= F32(reach)
      if is_beside and fold.runs_along(along) { return true }
    }
  }

  false
}

// Returns the direction that the line runs in here, from -90 to 90 degrees clockwise from north.
pub fn Station.bearing(self) -> F32 { (@fold.across.y / @fold.across.x).atan().to_degrees() }
