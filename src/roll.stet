// Finds how fast the craft rolls about its camera's axis, between the ends of a step too.
import ./body { Motion }
import ./geometry { Vector, zero }
import ./mission { Mission }

// The craft at one end of a step. `stored` is the wheels' momentum, in the body frame.
pub data Moment { time: Duration, motion: Motion, stored: Vector }

pub spec fn Moment.rolls_within(self, limit: F64, mission: Mission) -> Bool {
  @motion.rate(mission.inertia, @stored).dot(mission.camera).abs() <= limit
}

// Returns the greatest roll at any moment of a step with the coils off, in radians a second. It
// errs on the high side.
pub fn worst_roll(before: Moment, after: Moment, mission: Mission) -> F64 {
  claim result.is_nan()
    or (before.rolls_within(result, mission) and after.rolls_within(result, mission))

  seconds = (after.time - before.time).float_seconds()
  wheel_torque = (after.stored - before.stored) / seconds
  (first, last) = (before.spin(wheel_torque, mission), after.spin(wheel_torque, mission))

  // The ends and their slopes give a cubic. As a Bézier curve of degree four, it stays between
  // these five points. What the cubic leaves out is zero and flat at both ends, so it only moves
  // the middle one. That leaves no allowance at all for a roll that starts at its limit and slows.
  unseen = most_fourth_derivative(first, last, mission) * seconds.powi(4) / 144.0
  middle = (first.roll + last.roll) / 2.0 + (first.slope - last.slope) * seconds / 6.0
  early = first.roll + first.slope * seconds / 4.0
  late = last.roll - last.slope * seconds / 4.0
  between = max(middle.abs() + unseen, max(early.abs(), late.abs()))
  max(max(first.roll.abs(), last.roll.abs()), between)
}

data Spin {
  roll: F64,          // The rate about the camera's axis, with its sign.
  slope: F64,         // How fast that's changing.
  fastest: F64,       // The rate if all the momentum were on the lightest axis.
  acceleration: F64,  // The most that the body's torques are changing its rate, about any axis.
}

// These are Euler's equations, in the body frame.
fn Moment.spin(self, wheel_torque: Vector, mission: Mission) -> Spin {
  rate = @motion.rate(mission.inertia, @stored)
  outside = mission.environment.torque(@time, @motion.attitude, zero)
  momentum_change = @motion.to_body(outside) - rate.cross(@motion.to_body(@motion.momentum))
  torque = momentum_change - wheel_torque
  Spin {
    roll: rate.dot(mission.camera),
    slope: mission.inertia.inverse.apply(torque).dot(mission.camera),
    fastest: (@motion.momentum.length() + @stored.length()) / mission.inertia.least,
    acceleration: max(torque.length(), momentum_change.length()) / mission.inertia.least,
  }
}

// Each derivative is at most the last one times the pace at which the torques can swing. That's set
// by the disturbances' own frequency, by the spin, which turns the torque, the momentum and the
// body, and by how fast the spin changes. The factor of 2 allows for growth between the ends.
fn most_fourth_derivative(first: Spin, last: Spin, mission: Mission) -> F64 {
  var acceleration = max(first.acceleration, last.acceleration), frequency = 0.0
  for disturbance in mission.environment.disturbances {
    acceleration += disturbance.torque.length() / mission.inertia.least
    frequency = max(frequency, disturbance.frequency())
  }

  pace = frequency + 3.0 * max(first.fastest, last.fastest) + 2.0 * acceleration.sqrt()
  2.0 * acceleration * pace.powi(3)
}
