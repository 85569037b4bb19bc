// Chooses which way the light turns at each station of a line, and so which of its flanks is lit.
import shading
import ./skeleton { Station }
import ./steering { Azimuth, MaxTurn, Steering }

// A line shows well enough once the light is this many degrees off it.
pub const revealing_angle: F32 = 50.0

// About how many degrees a line's direction can be off by, as it is near its ends.
const bearing_error: F32 = 2.5

pub table Side     | sign: F32 {
  counterclockwise | -1.0
  clockwise        | 1.0
}

// How a station lies to the main light, as `angle_to_light` and `skew` give it.
pub data Course { angle: F32, skew: F32 }

pub fn Course.new(station: Station, main: Azimuth) -> Course {
  Course { angle: angle_to_light(station, main), skew: skew(station, main) }
}

// Returns how far clockwise the line runs from the light's axis, from -90 to 90 degrees.
pub fn angle_to_light(station: Station, main: Azimuth) -> F32 {
  shading.modulo(station.bearing() - F32(main) + 90.0, 180.0) - 90.0
}

// Returns how many degrees counterclockwise of the line the light is when it gives both flanks the
// same shade. A cliff is dark until the light is well over on its side, so light from there hides
// it.
fn skew(station: Station, main: Azimuth) -> F32 {
  heading = (F32(main) + angle_to_light(station, main)).to_radians()
  right = shading.direction(heading)
  difference = station.difference.scale(shading.sign(station.difference.xy().dot(right)))
  level = difference.xy().normalize() else return 0.0

  // The sun is as far up as it's out, so its two parts count alike.
  tilt = (difference.z / difference.xy().length()).clamp(-1.0, 1.0).asin()
  (tilt + level.cross(right).clamp(-1.0, 1.0).asin()).to_degrees()
}

// Returns how far clockwise the light would have to turn to hide the line. A slight skew is left
// out, as it comes and goes along any real ridge.
fn Course.hiding_angle(self) -> F32 { @angle - @skew * shading.smoothstep(8.0, 18.0, @skew.abs()) }

// Returns how many degrees a close call favors counterclockwise by. That makes parallel ridges and
// the valleys between them agree, but it mustn't brighten a steeper flank.
fn Course.close_call(self, most: F32) -> F32 {
  shading.mix(most, -most, shading.smoothstep(2.0, 12.0, @skew))
}

// Returns the side of each of a line's stations, which are `span` cells apart. `broader` has the
// turns that broader lines give them.
pub fn choose(courses: [Course], broader: [F32], span: Int, steering: Steering) -> List<Side> {
  Steering { max_turn, scale, .. } = steering
  usual = usual_side(courses, broader, max_turn)
  var leanings = courses.map(course => F32(span) * course.leaning(usual, max_turn))

  // A ridge may go on past its line's end, as through a pass, and the broader light carries its
  // side across. That counts for less than a swap on a straight stretch costs.
  for end in [0, courses.size - 1] { leanings[end] += 0.25 * F32(scale + 1) * broader[end] }
  best_sides(leanings, swap_costs(courses, steering))
}

// The sides that were taken by the narrower stations beneath a broad one.
pub data Tally { count: Int = 0, signs: F32 = 0.0 }

pub fn Tally.add(edit self, side: Side) {
  @count += 1
  @signs += side.sign
}

// Returns the sides that follow the narrower lines beneath a broad one, in place of those that it
// chose. It doesn't follow where that would all but hide it, nor for a stretch that's short for its
// scale.
pub fn follow(courses: [Course], chosen: [Side], below: [Tally], steering: Steering) -> List<Side> {
  leanings = List.filled_by(courses.size, at => {
    (course, tally) = (courses[at], below[at])
    if tally.count == 0 { return course.leaning(chosen[at], steering.max_turn) }
    0.7 * F32(steering.max_turn) * tally.signs / F32(tally.count) - course.hiding_angle()
  })

  best_sides(leanings, swap_costs(courses, steering))
}

// Returns the side that suits most of a line. A very close call goes with the broader light.
fn usual_side(courses: [Course], broader: [F32], max_turn: MaxTurn) -> Side {
  var lean: F32 = 0.0
  for at, course in courses {
    angle = course.hiding_angle()
    bias = course.close_call(max(F32(max_turn) / 4.0, bearing_error)) - 0.15 * broader[at]

    // Each station's say is limited, or an end that veers off could outvote the whole line.
    say = angle.clamp(-F32(max_turn) / 2.0, F32(max_turn) / 2.0)
    lean -= max(revealing_angle - angle.abs(), 0.0) * (say + bias)
  }

  favored_by(lean)
}

pub fn favored_by(leaning: F32) -> Side {
  if leaning > 0.0 { :clockwise } else { :counterclockwise }
}

// Returns how much a station would rather have the light turn clockwise, on a line that mostly
// takes the `usual` side. Near the angle where that changes it hardly cares, so a wiggle swaps
// nothing.
pub fn Course.leaning(self, usual: Side, max_turn: MaxTurn) -> F32 {
  limit = F32(max_turn)
  loyalty = if usual == :clockwise { 0.15 * limit } else { -0.05 * limit }
  margin = loyalty - @close_call(limit / 4.0) - @hiding_angle()
  margin - 0.8 * margin.clamp(-0.2 * limit, 0.2 * limit)
}

// Returns how much leaning it takes to change sides after each station. That's least where the line
// bends, and nothing where it crosses the light, as its lit flank then stays the same.
fn swap_costs(courses: [Course], steering: Steering) -> List<F32> {
  Steering { max_turn, scale, .. } = steering
  List.filled_by(courses.size, at => {
    if courses[at].angle.abs() > 70.0 { return 0.0 }
    bend = courses[min(at + scale, courses.size - 1)].angle - courses[max(at - scale, 0)].angle
    F32((scale + 1) * max_turn) * shading.mix(0.45, 0.18, shading.smoothstep(2.0, 8.0, bend.abs()))
  })
}

// Returns the sides that best meet the leanings, after paying for each swap.
fn best_sides(leanings: [F32], costs: [F32]) -> List<Side> {
  require costs.size == leanings.size

  // Each gain is how much better the stations up to there can do, if that one is clockwise.
  var gains = List<F32>(), carried: F32 = 0.0
  for at, leaning in leanings {
    gains.push(carried + leaning)
    carried = gains[at].clamp(-costs[at], costs[at])
  }

  var backward = List<Side>()
  for at, gain in reverse gains {
    backward.push(favored_by(gain + (backward.last().map(next => next.sign * costs[at]) else 0.0)))
  }

  backward.reversed()
}
