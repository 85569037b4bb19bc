// Follows crests and valley floors from cell to cell.
import shading { Vec2, vec2 }
import ./folds { Fold, Kind }
import ./grid { Shape }

// A cell on the center line of a fold.
pub data Center { x: Int, y: Int, fold: Fold }

// The centers are in order along the crest or the floor.
pub data Trace { kind: Kind, centers: List<Center> }

// A trace has to be this sharp somewhere.
const clear_sharpness: F32 = 0.08

// How many cells ahead to look for the next center, so that a notch doesn't end a ridge.
const max_stride = 3

// `center_lines` has the fold of each cell that a trace may pass through. It starts from the
// sharpest ones, so that a main ridge runs on through a fork and its spurs end there.
pub fn trace_all(
  shape: Shape,
  kind: Kind,
  take center_lines: List<Fold?>,
  min_length: Int,
) -> List<Trace> {
  var starts = List<Center>()
  for cell, fold in center_lines {
    if fold is some(known) and known.sharpness >= clear_sharpness {
      starts.push(Center { x: shape.x(cell), y: shape.y(cell), fold: known })
    }
  }

  starts.sort_by(start => -start.fold.sharpness)
  var tracer = Tracer { shape, unused: center_lines }, traces = List<Trace>()
  for start in starts {
    if tracer.unused_at(start.x, start.y) is none { continue }
    centers = tracer.trace_through(start)
    if centers.size >= min_length { traces.push(Trace { kind, centers }) }
  }

  traces
}

// `unused` has the center cells that no trace has passed through or beside yet.
type Tracer { shape: Shape, unused: List<Fold?> }

fn Tracer.trace_through(edit self, start: Center) -> List<Center> {
  @use_up(start.x, start.y)
  behind = @follow(start, start.fold.along().scale(-1.0))
  centers = behind.reversed() + [start] + @follow(start, start.fold.along())

  // A center line can be two cells wide, and the other half mustn't become a second trace.
  for center in centers {
    for dy in -1..=1 {
      for dx in -1..=1 { @use_up(center.x + dx, center.y + dy) }
    }
  }

  centers
}

fn Tracer.follow(edit self, start: Center, first_heading: Vec2) -> List<Center> {
  var centers = List<Center>(), here = start, heading = first_heading
  while @next_center(here, heading) is some(next) {
    @use_up(next.x, next.y)
    centers.push(next)
    here = next
    heading = next.fold.along().scale(shading.sign(next.fold.along().dot(heading)))
  }

  centers
}

// Returns the nearest unused cell ahead whose fold runs the same way. Of those that are equally
// near, it takes the one that's straightest ahead.
fn Tracer.next_center(self, here: Center, heading: Vec2) -> Center? {
  for stride in 1..=max_stride {
    var best: Center? = none, best_alignment: F32 = 0.5
    for dy in -stride..=stride {
      for dx in -stride..=stride {
        next = @unused_at(here.x + dx, here.y + dy) else continue
        alignment = vec2(F32(dx), F32(dy)).normalize_or_zero().dot(heading)
        if alignment > best_alignment and next.fold.runs_along(heading) {
          best = next
          best_alignment = alignment
        }
      }
    }

    if best is not none { return best }
  }

  none
}

fn Tracer.unused_at(self, x: Int, y: Int) -> Center? {
  if not @shape.has(x, y) { return none }
  Center { x, y, fold: try @unused[@shape.cell(x, y)] }
}

fn Tracer.use_up(edit self, x: Int, y: Int) {
  if @shape.has(x, y) { @unused[@shape.cell(x, y)] = none }
}
