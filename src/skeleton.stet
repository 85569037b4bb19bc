// Follows crests and valley floors from cell to cell, and keeps the long and sharp ones as the main
// ridges and valleys.
import shading { Vec2, vec2 }
import ./folds { BroadGround, Fold, Kind, Scale }
import ./grid { Grid, Shape }
import ./slopes { Slope }

// One cell of a line.
pub data Station { x: Int, y: Int, fold: Fold }

// The stations are in order along the line.
pub data Line { kind: Kind, stations: List<Station> }

// A line has to be this sharp somewhere, and is then followed while it's at least faint.
const clear_sharpness: F32 = 0.08
const faint_sharpness: F32 = 0.03

// The shortest main line, in multiples of the scale.
const min_length = 3

// The cosine of the sharpest corner that a line turns between two stations, 40 degrees.
const min_alignment: F32 = 0.766

// How many cells ahead to look for the next station, so that a notch doesn't end a ridge.
const max_stride = 3

pub fn find(terrain: Grid, measured: [Slope?], scale: Scale) -> List<Line> {
  ground = BroadGround(terrain, measured, scale)
  Kind.all.flat_map(kind => {
    var tracer = Tracer { shape: terrain.shape, unused: ground.center_lines(kind, faint_sharpness) }
    tracer.trace_all(min_length * (scale + 1)).map(stations => Line { kind, stations })
  })
}

// Returns the direction that the line runs in here, from -90 to 90 degrees clockwise from north.
pub fn Station.bearing(self) -> F32 { (@fold.across.y / @fold.across.x).atan().to_degrees() }

// `unused` has the center cells that no line has passed through or beside yet.
type Tracer { shape: Shape, unused: List<Fold?> }

// Starts from the sharpest cells, so that a main ridge runs on through a fork and its spurs end
// there.
fn Tracer.trace_all(edit self, min_stations: Int) -> List<List<Station>> {
  var starts = List<Station>()
  for cell, fold in @unused {
    if fold is some(known) and known.sharpness >= clear_sharpness {
      starts.push(Station { x: @shape.x(cell), y: @shape.y(cell), fold: known })
    }
  }

  starts.sort_by(start => -start.fold.sharpness)
  var lines = List<List<Station>>()
  for start in starts {
    if @station_at(start.x, start.y) is none { continue }
    stations = @trace_through(start)
    if stations.size >= min_stations { lines.push(stations) }
  }

  lines
}

fn Tracer.trace_through(edit self, start: Station) -> List<Station> {
  @use_up(start.x, start.y)
  behind = @follow(start, start.along().scale(-1.0))
  stations = behind.reversed() + [start] + @follow(start, start.along())

  // A center line can be two cells wide, and the other half mustn't become a second line.
  for station in stations {
    for dy in -1..=1 {
      for dx in -1..=1 { @use_up(station.x + dx, station.y + dy) }
    }
  }

  stations
}

fn Tracer.follow(edit self, start: Station, first_heading: Vec2) -> List<Station> {
  var stations = List<Station>(), here = start, heading = first_heading
  while @next_station(here, heading) is some(next) {
    @use_up(next.x, next.y)
    stations.push(next)
    here = next
    heading = next.along().scale(shading.sign(next.along().dot(heading)))
  }

  stations
}

// Returns the nearest unused cell ahead whose fold runs the same way. Of those that are equally
// near, it takes the one that's straightest ahead.
fn Tracer.next_station(self, here: Station, heading: Vec2) -> Station? {
  for stride in 1..=max_stride {
    var best: Station? = none, best_alignment: F32 = 0.5
    for dy in -stride..=stride {
      for dx in -stride..=stride {
        next = @station_at(here.x + dx, here.y + dy) else continue
        alignment = vec2(F32(dx), F32(dy)).normalize_or_zero().dot(heading)
        if alignment > best_alignment and next.along().dot(heading).abs() >= min_alignment {
          best = next
          best_alignment = alignment
        }
      }
    }

    if best is not none { return best }
  }

  none
}

fn Station.along(self) -> Vec2 { vec2(@fold.across.y, -@fold.across.x) }

fn Tracer.station_at(self, x: Int, y: Int) -> Station? {
  if not @shape.has(x, y) { return none }
  Station { x, y, fold: try @unused[@shape.cell(x, y)] }
}

fn Tracer.use_up(edit self, x: Int, y: Int) {
  if @shape.has(x, y) { @unused[@shape.cell(x, y)] = none }
}
