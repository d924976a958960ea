// Finds how far the camera is from its target, between the ends of a step too.
import math { pi }
import extra/space { angle_between }
import ./geometry { Vector }
import ./mission { Mission }
import ./orbit { Subject }
import ./spin { Moment, spin_bound }

// Returns the greatest error at any moment of a step with the coils off. It errs on the high side,
// by too little to show in a report. But an error that's under `known` may be given as anything up
// to that.
pub fn worst_error(
  before: Moment,
  after: Moment,
  subject: Subject,
  mission: Mission,
  known: F64 = 0.0,
) -> F64 {
  (first, last) = (gap(before, subject, mission), gap(after, subject, mission))
  at_ends = max(first.angle, last.angle)
  (bound, good_enough) = (bound_between(first, last, mission), max(known, just_over(at_ends)))
  if not (bound > good_enough) { return max(at_ends, bound) }
  max(at_ends, peak_between(first, last, subject, mission, good_enough))
}

// The craft's place inside a step is worked out afresh, to well within this many radians.
const doubt = 1e-8

// Near a half turn, a chord gives its angle less exactly.
fn just_over(error: F64) -> F64 { error * (1.0 + 1e-7) + 2.0 * doubt }

// Halves the time until the bound on each part is `good_enough`, or is just over a real error.
fn peak_between(
  first: Gap,
  last: Gap,
  subject: Subject,
  mission: Mission,
  good_enough: F64,
) -> F64 {
  bound = min(bound_between(first, last, mission) + doubt, pi)
  if not (bound > good_enough) or last.moment.time - first.moment.time < 2us { return bound }
  middle = gap(first.moment.halfway_to(last.moment, mission), subject, mission)
  now_enough = max(good_enough, just_over(middle.angle))
  early = peak_between(first, middle, subject, mission, now_enough)
  max(early, peak_between(middle, last, subject, mission, max(now_enough, early)))
}

// The ends and their slopes give a cubic, whose Bézier points are a to d. Its length squared is a
// Bézier curve too, and stays under the greatest of its own seven points, which are nearly equal if
// the camera circles its target. Hermite's bound covers what the cubic leaves out.
fn bound_between(first: Gap, last: Gap, mission: Mission) -> F64 {
  seconds = (last.moment.time - first.moment.time).float_seconds()
  (a, d) = (first.chord, last.chord)
  (b, c) = (a + first.slope * (seconds / 3.0), d - last.slope * (seconds / 3.0))
  var squared = a.dot(a)
  for point in [
    a.dot(b),
    (2.0 * a.dot(c) + 3.0 * b.dot(b)) / 5.0,
    (a.dot(d) + 9.0 * b.dot(c)) / 10.0,
    (2.0 * b.dot(d) + 3.0 * c.dot(c)) / 5.0,
    c.dot(d),
    d.dot(d),
  ] {
    squared = max(squared, point)
  }

  snap = camera_snap(first.moment, last.moment, mission) + first.line_snap
  longest = squared.sqrt() + snap * seconds.powi(4) / 384.0
  2.0 * min(longest / 2.0, 1.0).asin()  // No chord is longer than a half turn's.
}

// `chord` goes from the sightline's tip to the camera's, and `slope` is how fast that's changing.
// So whatever the two do together doesn't count.
data Gap { moment: Moment, angle: F64, chord: Vector, slope: Vector, line_snap: F64 }

fn gap(moment: Moment, subject: Subject, mission: Mission) -> Gap {
  line = mission.line_to(subject, moment.time)
  camera = moment.motion.attitude.rotate(mission.camera)
  velocity = moment.motion.attitude.rotate(moment.rate(mission)).cross(camera)
  Gap {
    moment,
    angle: angle_between(camera, line.direction),
    chord: camera - line.direction,
    slope: velocity - line.velocity,
    line_snap: line.snap,
  }
}

// The most that the fourth derivative of the camera's direction can be, by the product rule.
pub fn camera_snap(before: Moment, after: Moment, mission: Mission) -> F64 {
  seconds = (after.time - before.time).float_seconds()
  wheel_torque = (after.stored - before.stored) / seconds
  bound = spin_bound(before.spin(wheel_torque, mission), after.spin(wheel_torque, mission), mission)
  rate = max(before.rate(mission).length(), after.rate(mission).length())
    + bound.acceleration * seconds / 2.0
  swing = 6.0 * rate.powi(2) + 3.0 * bound.acceleration + (4.0 * rate + bound.pace) * bound.pace
  rate.powi(4) + bound.acceleration * swing
}
