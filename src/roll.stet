// Finds how fast the craft rolls about its camera's axis, between the ends of a step too.
import ./mission { Mission }
import ./spin { Moment, spin_bound }

pub spec fn rolls_within(moment: Moment, limit: F64, mission: Mission) -> Bool {
  moment.motion.rate(mission.inertia, moment.stored).dot(mission.camera).abs() <= limit
}

// Returns the greatest roll at any moment of a step with the coils off, in radians a second. It
// errs on the high side.
pub fn worst_roll(before: Moment, after: Moment, mission: Mission) -> F64 {
  claim result.is_nan()
    or (rolls_within(before, result, mission) and rolls_within(after, result, mission))

  seconds = (after.time - before.time).float_seconds()
  wheel_torque = (after.stored - before.stored) / seconds
  (first, last) = (before.spin(wheel_torque, mission), after.spin(wheel_torque, mission))

  // The ends and their slopes give a cubic. As a Bézier curve of degree four, it stays between
  // these five points. What the cubic leaves out is zero and flat at both ends, so it only moves
  // the middle one. That leaves no allowance at all for a roll that starts at its limit and slows.
  bound = spin_bound(first, last, mission)
  unseen = bound.acceleration * bound.pace.powi(3) * seconds.powi(4) / 144.0
  middle = (first.roll + last.roll) / 2.0 + (first.slope - last.slope) * seconds / 6.0
  early = first.roll + first.slope * seconds / 4.0
  late = last.roll - last.slope * seconds / 4.0
  between = max(middle.abs() + unseen, max(early.abs(), late.abs()))
  max(max(first.roll.abs(), last.roll.abs()), between)
}
