// Measures one step of an exposure: the worst pointing error and roll at any moment of it, and not
// just at its ends. Both err on the high side.
import math { pi }
import ./exposure { Reading, Target }
import ./geometry { Vector }
import ./mission { Mission }
import ./moment { Moment, View }
import ./orbit { Subject }
import ./spin { Turning }

// A step that was flown with the coils off. What's the same for every target is worked out once.
pub type Leg {
  mission: read Mission,
  before: Moment,
  after: Moment,
  first_view: View,
  last_view: View,
  turning: Turning,
}
  claim identical(@first_view.direction, @before.motion.attitude.rotate(@mission.camera))
  claim identical(@last_view.direction, @after.motion.attitude.rotate(@mission.camera))
  claim identical(@turning.first.roll, roll_at(@before, @mission))
  claim identical(@turning.last.roll, roll_at(@after, @mission))

spec fn roll_at(moment: Moment, mission: Mission) -> F64 {
  moment.motion.rate(mission.inertia, moment.stored).dot(mission.camera)
}

pub fn Leg.new(before: Moment, after: Moment, mission: Mission) -> Leg {
  Leg {
    mission,
    before,
    after,
    first_view: before.view(mission),
    last_view: after.view(mission),
    turning: Turning.between(before, after, mission),
  }
}

// `known` is the exposure's worst error so far. An error that's under it changes nothing, so it may
// be given as anything up to that.
pub fn Leg.reading(self, target: Target, known: F64) -> Reading {
  error = @worst_error(target.subject, known)
  var reading = Reading { from: @before.time, to: @after.time, error }
  if target.max_roll is not none { reading.roll = @worst_roll() }
  reading
}

// A worst error may be too high by 0.001° and 2%. This keeps within that, even once it's rounded.
const most_excess = F64(0.0009).to_radians()

// There are two ways to find it. The quick bound charges the camera for all of the path that it
// travels, so it's only near the truth while the camera is nearly still, as it is in most steps.
// The search is always near, but costs more, and may fly parts of the step again. A spot goes
// straight to the search, since the quick bound holds only for a target that doesn't move.
//
// The quick bound's excess shows in reports, as 90.0007 for 90°. So a change to when it's used
// changes their figures.
fn Leg.worst_error(self, subject: Subject, known: F64 = 0.0) -> F64 {
  if subject is :direction(direction) {
    (first, last) = (@first_view, @last_view)
    bound = quick_bound(first, last, direction, @turning.seconds, @turning.camera_snap())
    if bound <= known or bound <= max(first.error(direction), last.error(direction)) + most_excess {
      return bound
    }
  }

  @search(subject, known)
}

// A step's two ends only show the cubic that joins them. This is Hermite's bound on how far a curve
// can be from that, as when the camera goes out and comes back to rest within the step. `snap` is
// the most that the curve's fourth derivative can be.
fn off_cubic(snap: F64, seconds: F64) -> F64 { snap * seconds.powi(4) / 384.0 }

// The camera has to get from the first error out to the greatest and back to the last, within the
// path that it travels.
fn quick_bound(first: View, last: View, target: Vector, seconds: F64, snap: F64) -> F64 {
  (first_error, last_error) = (first.error(target), last.error(target))
  path = longest_path(first, last, seconds)
  peak = (first_error + last_error + path) / 2.0 + off_cubic(snap, seconds)
  min(max(max(first_error, last_error), peak), pi)
}

// If the velocity changed linearly, the camera would be fastest at one end of the step. But a
// torque that changes bends it into a parabola, which adds at most as much to the path as it moved
// the end.
fn longest_path(first: View, last: View, seconds: F64) -> F64 {
  linear_end = first.direction + (first.velocity + last.velocity) * (seconds / 2.0)
  max(first.velocity.length(), last.velocity.length()) * seconds
    + (last.direction - linear_end).length()
}

// Returns an error that's too high by too little to show in a report, unless it's under `known`.
fn Leg.search(self, subject: Subject, known: F64) -> F64 {
  first = Gap.at(@before, @first_view, subject, @mission)
  last = Gap.at(@after, @last_view, subject, @mission)
  at_ends = max(first.angle, last.angle)
  (bound, good_enough) = (bound_between(first, last, @turning), max(known, just_over(at_ends)))
  if not (bound > good_enough) { return max(at_ends, bound) }
  max(at_ends, @peak_between(first, last, subject, good_enough))
}

// `chord` goes from the sightline's tip to the camera's, and `slope` is how fast that's changing.
// So whatever the two do together doesn't count.
data Gap { moment: Moment, angle: F64, chord: Vector, slope: Vector, line_snap: F64 }

fn Gap.at(moment: Moment, view: View, subject: Subject, mission: Mission) -> Gap {
  line = mission.line_to(subject, moment.time)
  Gap {
    moment,
    angle: view.error(line.direction),
    chord: view.direction - line.direction,
    slope: view.velocity - line.velocity,
    line_snap: line.snap,
  }
}

// The craft's place inside a step is worked out afresh, to well within this many radians.
const doubt = 1e-8

// Near a half turn, a chord gives its angle less exactly.
fn just_over(error: F64) -> F64 { error * (1.0 + 1e-7) + 2.0 * doubt }

// Halves the time until the bound on each part is `good_enough`, or is just over a real error.
fn Leg.peak_between(self, first: Gap, last: Gap, subject: Subject, good_enough: F64) -> F64 {
  turning = Turning.between(first.moment, last.moment, @mission)
  bound = min(bound_between(first, last, turning) + doubt, pi)
  if not (bound > good_enough) or last.moment.time - first.moment.time < 2us { return bound }
  halfway = first.moment.halfway_to(last.moment, @mission)
  middle = Gap.at(halfway, halfway.view(@mission), subject, @mission)
  now_enough = max(good_enough, just_over(middle.angle))
  early = @peak_between(first, middle, subject, now_enough)
  max(early, @peak_between(middle, last, subject, max(now_enough, early)))
}

// The ends and their slopes give a cubic, whose Bézier points are a to d. Its length squared is a
// Bézier curve too, and stays under the greatest of its own seven points, which are nearly equal if
// the camera circles its target.
fn bound_between(first: Gap, last: Gap, turning: Turning) -> F64 {
  seconds = turning.seconds
  (a, d) = (first.chord, last.chord)
  (b, c) = (a + first.slope * (seconds / 3.0), d - last.slope * (seconds / 3.0))
  var squared = a.dot(a)
  for point in [
    a.dot(b),
    (2.0 * a.dot(c) + 3.0 * b.dot(b)) / 5.0,
    (a.dot(d) + 9.0 * b.dot(c)) / 10.0,
    (2.0 * b.dot(d) + 3.0 * c.dot(c)) / 5.0,
    c.dot(d),
    d.dot(d),
  ] {
    squared = max(squared, point)
  }

  longest = squared.sqrt() + off_cubic(turning.camera_snap() + first.line_snap, seconds)
  2.0 * min(longest / 2.0, 1.0).asin()  // No chord is longer than a half turn's.
}

pub spec fn rolls_within(moment: Moment, limit: F64, mission: Mission) -> Bool {
  roll_at(moment, mission).abs() <= limit
}

// Returns the greatest rate about the camera's axis, in radians a second.
pub fn Leg.worst_roll(self) -> F64 {
  claim result.is_nan()
    or (rolls_within(@before, result, @mission) and rolls_within(@after, result, @mission))

  // The ends and their slopes give a cubic. As a Bézier curve of degree four, it stays between
  // these five points. What the cubic leaves out is zero and flat at both ends, so it only moves
  // the middle one. That leaves no allowance at all for a roll that starts at its limit and slows.
  Turning { seconds, first, last, acceleration, pace } = @turning
  unseen = acceleration * pace.powi(3) * seconds.powi(4) / 144.0
  middle = (first.roll + last.roll) / 2.0 + (first.slope - last.slope) * seconds / 6.0
  early = first.roll + first.slope * seconds / 4.0
  late = last.roll - last.slope * seconds / 4.0
  between = max(middle.abs() + unseen, max(early.abs(), late.abs()))
  max(max(first.roll.abs(), last.roll.abs()), between)
}
