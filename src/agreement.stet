// Makes the lines of one ridge or valley agree on their sides. It's found at several scales, and
// its narrowest line lights its crest while the broader ones light its flanks.
import parallel
import ./folds { Kind, Scale }
import ./sides { Course, Side }
import ./skeleton { Line, Station }
import ./steering { Steering }

// A broader line is the same ridge or valley only where it runs within this many degrees.
const max_divergence: F32 = 20.0

// Positions in the list of lines, and in that line's stations.
data Place { line: Size, station: Size }

// Each list has an item for each station of each line. `above` is the same ridge's station on the
// ground that's twice as coarse. A line has no sides until they're chosen.
pub type Agreement {
  steering: Steering,
  courses: List<List<Course>>,
  above: List<List<Place?>>,
  pub readonly sides: List<List<Side>>,
}

// The lines have to be in `skeleton.find`'s order, from narrow to broad.
pub fn Agreement.new(lines: [Line], steering: Steering) -> Agreement {
  var courses =
    parallel.map(lines, line => line.stations.map(station => Course(station, steering.main)))
  above = places_above(lines, courses, steering.scale)

  // A cliff that's far below the crest is only seen from a broad line.
  for line, places in reverse above {
    for station, place in places {
      broader_skew = place.map(it => courses[it.line][it.station].skew) else continue
      edit course = courses[line][station]
      if broader_skew.abs() > course.skew.abs() { course.skew = broader_skew }
    }
  }

  Agreement { steering, courses, above, sides: List.filled(lines.size, []) }
}

fn places_above(lines: [Line], courses: [List<Course>], scale: Scale) -> List<List<Place?>> {
  var broad = Map<(Int, Kind, Int, Int), Place>()
  for number, line in lines {
    if line.span == 1 { continue }
    for at, station in line.stations {
      broad[(line.span, line.kind, station.x, station.y)] = Place { line: number, station: at }
    }
  }

  parallel.filled_by(lines.size, number => {
    line = lines[number]
    List.filled_by(line.stations.size, at => nearest_across(line.stations[at], scale, (x, y) => {
      place = try broad.get((2 * line.span, line.kind, x.floor_div(2), y.floor_div(2)))
      divergence = courses[place.line][place.station].angle - courses[number][at].angle
      if divergence.abs() <= max_divergence { some(place) } else { none }
    }))
  })
}

// Blurring moves a lopsided crest sideways, so this looks to both sides of a station.
fn nearest_across(station: Station, scale: Scale, found_at: fn(Int, Int) -> Place?) -> Place? {
  for distance in 0..=2 * (scale + 2) {
    for across in [station.fold.across, -station.fold.across] {
      (x, y) = folds.cell_at(station.x, station.y, across.scale(F32(distance)))
      if found_at(x, y) is some(place) { return place }
    }
  }

  none
}

// `broader` has the turns that broader lines would give the line's stations.
pub fn Agreement.choose(edit self, line: Size, span: Int, broader: [F32]) {
  @sides[line] = sides.choose(@courses[line], broader, span, @steering)
}

// Once all lines have chosen, this makes the broad ones follow the narrower. Those know best where
// a ridge bends, and on the coarsest ground it's often found only in pieces.
pub fn Agreement.follow_narrower(edit self) {
  var below = @courses.map(courses => List.filled(courses.size, sides.Tally {}))
  for line, places in @above {
    if below[line].any(tally => tally.count > 0) {
      @sides[line] = sides.follow(@courses[line], @sides[line], below[line], @steering)
    }

    for station, place in places {
      if place is some(it) { below[it.line][it.station].add(@sides[line][station]) }
    }
  }
}
