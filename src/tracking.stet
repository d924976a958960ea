// Finds how far the camera is from a spot on the ground, between the ends of a step too.
import extra/space { angle_between }
import ./geometry { Vector }
import ./mission { Mission }
import ./orbit { Sightline, Spot }
import ./spin { Moment, spin_bound }

// Returns the greatest error at any moment of a step with the coils off. It errs on the high side.
pub fn worst_tracking_error(before: Moment, after: Moment, spot: Spot, mission: Mission) -> F64 {
  seconds = (after.time - before.time).float_seconds()
  line = mission.sightline(spot, before.time)
  first = gap(before, line, mission)
  last = gap(after, mission.sightline(spot, after.time), mission)

  // These are the inner points of a Bézier curve that holds the gap, as in `worst_roll`.
  unseen = (camera_snap(before, after, mission) + line.snap) * seconds.powi(4) / 144.0
  middle = (first.chord + last.chord) / 2.0 + (first.slope - last.slope) * (seconds / 6.0)
  early = first.chord + first.slope * (seconds / 4.0)
  late = last.chord - last.slope * (seconds / 4.0)
  longest = max(middle.length() + unseen, max(early.length(), late.length()))
  between = 2.0 * min(longest / 2.0, 1.0).asin()  // No chord is longer than a half turn's.
  max(max(first.angle, last.angle), between)
}

// `chord` goes from the sightline's tip to the camera's, and `slope` is how fast that's changing.
// So whatever the two do together doesn't count.
data Gap { angle: F64, chord: Vector, slope: Vector }

fn gap(moment: Moment, line: Sightline, mission: Mission) -> Gap {
  camera = moment.motion.attitude.rotate(mission.camera)
  velocity = moment.motion.attitude.rotate(moment.rate(mission)).cross(camera)
  Gap {
    angle: angle_between(camera, line.direction),
    chord: camera - line.direction,
    slope: velocity - line.velocity,
  }
}

// The most that the fourth derivative of the camera's direction can be, by the product rule.
fn camera_snap(before: Moment, after: Moment, mission: Mission) -> F64 {
  seconds = (after.time - before.time).float_seconds()
  wheel_torque = (after.stored - before.stored) / seconds
  bound = spin_bound(before.spin(wheel_torque, mission), after.spin(wheel_torque, mission), mission)
  rate = max(before.rate(mission).length(), after.rate(mission).length())
    + bound.acceleration * seconds / 2.0
  swing = 6.0 * rate.powi(2) + 3.0 * bound.acceleration + (4.0 * rate + bound.pace) * bound.pace
  rate.powi(4) + bound.acceleration * swing
}
