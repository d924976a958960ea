// All that the engineers supply, in SI units.
import ./body { Inertia }
import ./coils { Coils }
import ./control { Tuning }
import ./environment { Environment }
import ./exposure { Target }
import ./geometry { Rotation, Vector, zero }
import ./orbit { Orbit, Sightline, Spot, Subject }
import ./wheel { WheelDesign }

// `camera` is a unit vector, and it and `initial_rate` are in the body frame.
pub data Mission {
  inertia: Inertia,
  camera: Vector,
  wheels: List<WheelDesign>,
  coils: Coils,
  tuning: Tuning,
  initial_attitude: Rotation,
  initial_rate: Vector,
  environment: Environment,
  max_step: Duration,
  orbit: Orbit? = none,
  targets: List<Target>,
}

// The day lasts until the last exposure's planned end.
pub fn Mission.day_end(self) -> Duration {
  claim every target in @targets { target.end <= result }

  var end = 0s
  for target in @targets { end = max(end, target.end) }
  end
}

pub fn Mission.sightline(self, spot: Spot, time: Duration) -> Sightline {
  orbit = @orbit else panic("a mission that looks at the ground has an orbit")
  orbit.sightline(spot, time)
}

pub fn Mission.line_to(self, subject: Subject, time: Duration) -> Sightline {
  match subject {
    :direction(direction) => Sightline { direction, velocity: zero, snap: 0.0 }
    :ground(spot) => @sightline(spot, time)
  }
}

// Returns where the camera has to point at this time, in the inertial frame.
pub fn Mission.direction_to(self, subject: Subject, time: Duration) -> Vector {
  match subject {
    :direction(direction) => direction
    :ground(spot) => @sightline(spot, time).direction
  }
}
