// Chooses which way the light turns at each station of a line, and so which of its flanks is lit.
import shading
import ./skeleton { Station }
import ./steering { Azimuth, MaxTurn, Steering }

// A line shows well enough once the light is this many degrees off it.
pub const revealing_angle: F32 = 50.0

pub table Side     | sign: F32 {
  counterclockwise | -1.0
  clockwise        | 1.0
}

// How a station lies to the main light, as `angle_to_light` and `skew` give it.
pub data Course { angle: F32, skew: F32 }

pub fn Course.new(station: Station, main: Azimuth) -> Course {
  Course { angle: angle_to_light(station, main), skew: skew(station, main) }
}

// Returns how far clockwise the line runs from the light's axis, from -90 to 90 degrees.
pub fn angle_to_light(station: Station, main: Azimuth) -> F32 {
  shading.modulo(station.bearing() - F32(main) + 90.0, 180.0) - 90.0
}

// Returns how many degrees counterclockwise of the line the light is when it gives both flanks the
// same shade. A cliff is dark until the light is well over on its side, so light from there hides
// it.
fn skew(station: Station, main: Azimuth) -> F32 {
  heading = (F32(main) + angle_to_light(station, main)).to_radians()
  right = shading.direction(heading)
  difference = station.difference.scale(shading.sign(station.difference.xy().dot(right)))
  level = difference.xy().normalize() else return 0.0

  // The sun is as far up as it's out, so its two parts count alike.
  tilt = (difference.z / difference.xy().length()).clamp(-1.0, 1.0).asin()
  (tilt + level.cross(right).clamp(-1.0, 1.0).asin()).to_degrees()
}

// A skew starts to count at the first of these angles, and counts in full from the second. Lower
// ones would heed the skew that comes and goes along any real ridge, and higher ones would hide
// thin cliffs.
const slight_skew: F32 = 8.0
const clear_skew: F32 = 18.0

// Returns how far clockwise the light would have to turn to hide the line.
fn Course.hiding_angle(self) -> F32 {
  @angle - @skew * shading.smoothstep(slight_skew, clear_skew, @skew.abs())
}

// A line that's within this share of the limit from the light is a close call. More makes neighbors
// agree more often, but turns the light across some lines, which leaves it less far off them.
const close_call_share: F32 = 0.25

// Between these skews, a close call goes over to clockwise. They're lower than those above, since
// either side reveals such a line, and so a mistake costs little.
const even_skew: F32 = 2.0
const lopsided_skew: F32 = 12.0

// Returns how many degrees a close call favors counterclockwise by. That makes parallel ridges and
// the valleys between them agree, but it mustn't brighten a steeper flank.
fn Course.close_call(self, most: F32) -> F32 {
  shading.mix(most, -most, shading.smoothstep(even_skew, lopsided_skew, @skew))
}

// A ridge may go on past its line's end, as through a pass, and the broader light carries its side
// across. This is how hard that pulls on an end. It has to stay below `straight_swap_cost`, or it
// could swap a straight line's side near its end.
const end_pull: F32 = 0.25

// Returns the side of each of a line's stations, which are `span` cells apart. `broader` has the
// turns that broader lines give them.
pub fn choose(courses: [Course], broader: [F32], span: Int, steering: Steering) -> List<Side> {
  Steering { max_turn, scale, .. } = steering
  usual = usual_side(courses, broader, max_turn)
  var leanings = courses.map(course => F32(span) * course.leaning(usual, max_turn))
  for end in [0, courses.size - 1] { leanings[end] += end_pull * F32(scale + 1) * broader[end] }
  best_sides(leanings, swap_costs(courses, steering))
}

// The sides that were taken by the narrower stations beneath a broad one.
pub data Tally { count: Int = 0, signs: F32 = 0.0 }

pub fn Tally.add(edit self, side: Side) {
  @count += 1
  @signs += side.sign
}

// A broad line follows the narrower ones until their turn has to cross it by this share of the
// limit. More would have a crest and its flanks agree more often, but leave the flanks less
// contrast.
const follow_share: F32 = 0.7

// Returns the sides that follow the narrower lines beneath a broad one, in place of those that it
// chose. It doesn't follow where that would all but hide it, nor for a stretch that's short for its
// scale.
pub fn follow(courses: [Course], chosen: [Side], below: [Tally], steering: Steering) -> List<Side> {
  leanings = List.filled_by(courses.size, at => {
    (course, tally) = (courses[at], below[at])
    if tally.count == 0 { return course.leaning(chosen[at], steering.max_turn) }
    follow_share * F32(steering.max_turn) * tally.signs / F32(tally.count) - course.hiding_angle()
  })

  best_sides(leanings, swap_costs(courses, steering))
}

// About how many degrees a line's direction can be off by, as it is near its ends. That much is a
// close call, however small the limit is.
const bearing_error: F32 = 2.5

// Each degree of the broader turn shifts a close call by this much. More would have a line agree
// with the broader light more often, even where the other side shows it better.
const broader_pull: F32 = 0.15

// A station's angle counts up to this share of the limit. With more, an end that veers off could
// outvote the whole line. With less, a station that's sure would count no more than one in doubt.
const max_say_share: F32 = 0.5

// Returns the side that suits most of a line. A very close call goes with the broader light.
fn usual_side(courses: [Course], broader: [F32], max_turn: MaxTurn) -> Side {
  close_angle = max(close_call_share * F32(max_turn), bearing_error)
  max_say = max_say_share * F32(max_turn)
  var lean: F32 = 0.0
  for at, course in courses {
    angle = course.hiding_angle()
    bias = course.close_call(close_angle) - broader_pull * broader[at]
    say = angle.clamp(-max_say, max_say)
    lean -= max(revealing_angle - angle.abs(), 0.0) * (say + bias)
  }

  favored_by(lean)
}

pub fn favored_by(leaning: F32) -> Side {
  if leaning > 0.0 { :clockwise } else { :counterclockwise }
}

// How far past a close call a station keeps its line's usual side, as a share of the limit. More
// means fewer swaps, but less contrast where the line veers. A close call has already been given to
// counterclockwise, so that side has less contrast to spare.
table loyalty(usual: Side) -> F32 {
  :clockwise        => 0.15
  :counterclockwise => 0.05
}

// Within this share of the limit from where its side changes, a station's leaning loses
// `indifference` of its strength. More of either lets larger wiggles pass, but a slight bend then
// needs a longer stretch after it to swap.
const wiggle_share: F32 = 0.2
const indifference: F32 = 0.8

// Returns how much a station would rather have the light turn clockwise, on a line that mostly
// takes the `usual` side. Near the angle where that changes it hardly cares, so a wiggle swaps
// nothing.
pub fn Course.leaning(self, usual: Side, max_turn: MaxTurn) -> F32 {
  limit = F32(max_turn)
  margin =
    usual.sign * loyalty(usual) * limit - @close_call(close_call_share * limit) - @hiding_angle()
  margin - indifference * margin.clamp(-wiggle_share * limit, wiggle_share * limit)
}

// What a swap costs, for each degree of the limit and each cell of the scale. Higher costs keep a
// short stretch from swapping, but may leave it hidden. The gap between them draws a swap to the
// bend.
const straight_swap_cost: F32 = 0.45
const bend_swap_cost: F32 = 0.18

// A line is straight if it turns by less than the first angle within a scale to either side, and
// has a full bend from the second. Lower ones would take a wiggle for a bend, and higher ones would
// miss one.
const straight_angle: F32 = 2.0
const bend_angle: F32 = 8.0

// A line that's this far off the light crosses it. Any nearer, and a free swap could show.
const crossing_angle: F32 = 70.0

// Returns how much leaning it takes to change sides after each station. That's least where the line
// bends, and nothing where it crosses the light, as its lit flank then stays the same.
fn swap_costs(courses: [Course], steering: Steering) -> List<F32> {
  Steering { max_turn, scale, .. } = steering
  List.filled_by(courses.size, at => {
    if courses[at].angle.abs() > crossing_angle { return 0.0 }
    bend = courses[min(at + scale, courses.size - 1)].angle - courses[max(at - scale, 0)].angle
    share_of_bend = shading.smoothstep(straight_angle, bend_angle, bend.abs())
    F32((scale + 1) * max_turn) * shading.mix(straight_swap_cost, bend_swap_cost, share_of_bend)
  })
}

// Returns the sides that best meet the leanings, after paying for each swap.
fn best_sides(leanings: [F32], costs: [F32]) -> List<Side> {
  require costs.size == leanings.size

  // Each gain is how much better the stations up to there can do, if that one is clockwise.
  var gains = List<F32>(), carried: F32 = 0.0
  for at, leaning in leanings {
    gains.push(carried + leaning)
    carried = gains[at].clamp(-costs[at], costs[at])
  }

  var backward = List<Side>()
  for at, gain in reverse gains {
    backward.push(favored_by(gain + (backward.last().map(next => next.sign * costs[at]) else 0.0)))
  }

  backward.reversed()
}
