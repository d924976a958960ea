// How the craft is turning at the ends of a step, and how fast that could change between them.
import ./body { Motion, Step }
import ./geometry { Vector, zero }
import ./mission { Mission }

// The craft at one end of a step. `stored` is the wheels' momentum, in the body frame.
pub data Moment { time: Duration, motion: Motion, stored: Vector }

// In the body frame.
pub fn Moment.rate(self, mission: Mission) -> Vector { @motion.rate(mission.inertia, @stored) }

// Returns the craft in the middle of a step with the coils off, which lasts 2 µs or more.
pub fn Moment.halfway_to(self, later: Moment, mission: Mission) -> Moment {
  time = @time + (later.time - @time) / 2
  fraction = (time - @time).float_seconds() / (later.time - @time).float_seconds()
  stored = @stored.mix(later.stored, fraction)
  step = Step { from: @time, to: time, stored_before: @stored, stored_after: stored, dipole: zero }
  Moment { time, motion: @motion.after(step, mission.inertia, mission.environment), stored }
}

pub data Spin {
  roll: F64,          // The rate about the camera's axis, with its sign.
  slope: F64,         // How fast that's changing.
  fastest: F64,       // The rate if all the momentum were on the lightest axis.
  acceleration: F64,  // The most that the body's torques are changing its rate, about any axis.
}

// These are Euler's equations, in the body frame.
pub fn Moment.spin(self, wheel_torque: Vector, mission: Mission) -> Spin {
  rate = @rate(mission)
  outside = mission.environment.torque(@time, @motion.attitude, zero)
  momentum_change = @motion.to_body(outside) - rate.cross(@motion.to_body(@motion.momentum))
  torque = momentum_change - wheel_torque
  Spin {
    roll: rate.dot(mission.camera),
    slope: mission.inertia.inverse.apply(torque).dot(mission.camera),
    fastest: @motion.fastest_spin(mission.inertia, @stored),
    acceleration: max(torque.length(), momentum_change.length()) / mission.inertia.least,
  }
}

// During a step, the first derivative of the craft's rate is at most `acceleration`, and each later
// one is at most the last one times `pace`.
pub data SpinBound { acceleration: F64, pace: F64 }

// The pace is that at which the torques can swing. It's set by the disturbances' own frequency, by
// the spin, which turns the torque, the momentum and the body, and by how fast the spin changes.
// The factor of 2 allows for growth between the ends.
pub fn spin_bound(first: Spin, last: Spin, mission: Mission) -> SpinBound {
  var acceleration = max(first.acceleration, last.acceleration), frequency = 0.0
  for disturbance in mission.environment.disturbances {
    acceleration += disturbance.torque.length() / mission.inertia.least
    frequency = max(frequency, disturbance.frequency())
  }

  pace = frequency + 3.0 * max(first.fastest, last.fastest) + 2.0 * acceleration.sqrt()
  SpinBound { acceleration: 2.0 * acceleration, pace }
}
