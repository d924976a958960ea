// How the craft is turning at the ends of a step, and how fast that could change between them.
import ./geometry { Vector, zero }
import ./mission { Mission }
import ./moment { Moment }

pub data Spin {
  speed: F64,         // The size of the craft's rate.
  roll: F64,          // The rate about the camera's axis, with its sign.
  slope: F64,         // How fast that's changing.
  fastest: F64,       // The rate if all the momentum were on the lightest axis.
  acceleration: F64,  // The most that the body's torques are changing its rate, about any axis.
}

// These are Euler's equations, in the body frame.
fn Spin.at(moment: Moment, wheel_torque: Vector, mission: Mission) -> Spin {
  (motion, rate) = (moment.motion, moment.rate(mission))
  outside = mission.environment.torque(moment.time, motion.attitude, zero)
  momentum_change = motion.to_body(outside) - rate.cross(moment.momentum())
  torque = momentum_change - wheel_torque
  Spin {
    speed: rate.length(),
    roll: rate.dot(mission.camera),
    slope: mission.inertia.inverse.apply(torque).dot(mission.camera),
    fastest: motion.fastest_spin(mission.inertia, moment.stored),
    acceleration: max(torque.length(), momentum_change.length()) / mission.inertia.least,
  }
}

// A step with the coils off, or a part of one. Throughout it, the first derivative of the craft's
// rate is at most `acceleration`, and each later one is at most the last one times `pace`.
pub data Turning { seconds: F64, first: Spin, last: Spin, acceleration: F64, pace: F64 }

// The pace is that at which the torques can swing. It's set by the disturbances' own frequency, by
// the spin, which turns the torque, the momentum and the body, and by how fast the spin changes.
// The factor of 2 allows for growth between the ends.
pub fn Turning.between(before: Moment, after: Moment, mission: Mission) -> Turning {
  seconds = before.seconds_until(after)
  wheel_torque = (after.stored - before.stored) / seconds
  (first, last) = (Spin.at(before, wheel_torque, mission), Spin.at(after, wheel_torque, mission))
  var acceleration = max(first.acceleration, last.acceleration), frequency = 0.0
  for disturbance in mission.environment.disturbances {
    acceleration += disturbance.torque.length() / mission.inertia.least
    frequency = max(frequency, disturbance.frequency())
  }

  pace = frequency + 3.0 * max(first.fastest, last.fastest) + 2.0 * acceleration.sqrt()
  Turning { seconds, first, last, acceleration: 2.0 * acceleration, pace }
}

// The most that the fourth derivative of the camera's direction can be, by the product rule.
pub fn Turning.camera_snap(self) -> F64 {
  rate = max(@first.speed, @last.speed) + @acceleration * @seconds / 2.0
  swing = 6.0 * rate.powi(2) + 3.0 * @acceleration + (4.0 * rate + @pace) * @pace
  rate.powi(4) + @acceleration * swing
}
