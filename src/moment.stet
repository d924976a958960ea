// The craft at one moment of a flight, and what follows from that.
import extra/space { angle_between }
import ./body { Motion, Step }
import ./geometry { Vector, zero }
import ./mission { Mission }

// `stored` is the wheels' momentum, in the body frame.
pub data Moment { time: Duration, motion: Motion, stored: Vector }

// These are in the body frame. The momentum is the total for the body and its wheels.
pub fn Moment.rate(self, mission: Mission) -> Vector { @motion.rate(mission.inertia, @stored) }
pub fn Moment.momentum(self) -> Vector { @motion.to_body(@motion.momentum) }

pub fn Moment.field(self, mission: Mission) -> Vector {
  @motion.to_body(mission.environment.field.at(@time))
}

pub fn Moment.seconds_until(self, later: Moment) -> F64 { (later.time - @time).float_seconds() }

// Returns the craft in the middle of a step with the coils off, which lasts 2 µs or more.
pub fn Moment.halfway_to(self, later: Moment, mission: Mission) -> Moment {
  time = @time + (later.time - @time) / 2
  fraction = (time - @time).float_seconds() / @seconds_until(later)
  stored = @stored.mix(later.stored, fraction)
  step = Step { from: @time, to: time, stored_before: @stored, stored_after: stored, dipole: zero }
  Moment { time, motion: @motion.after(step, mission.inertia, mission.environment), stored }
}

// Where the camera points, and how it's sweeping across the sky. Both are in the inertial frame.
pub data View { direction: Vector, velocity: Vector }

pub fn Moment.view(self, mission: Mission) -> View {
  View {
    direction: @motion.attitude.rotate(mission.camera),
    velocity: @motion.attitude.rotate(@rate(mission).cross(mission.camera)),
  }
}

pub fn View.error(self, target: Vector) -> F64 { angle_between(@direction, target) }
