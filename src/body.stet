// The motion of a rigid body that carries spinning wheels.
import extra/space { Quat }
import ./environment { Environment }
import ./geometry { Matrix, Rotation, Vector, is_exactly, principal_axes, zero }

// The inertia of the whole craft, in its body frame.
pub type Inertia {
  pub readonly matrix: Matrix,
  pub readonly inverse: Matrix,
  pub readonly least: F64,
}

pub table InertiaProblem | message: Str {
  not_symmetric          | "must be symmetric"
  not_positive           | "must have three positive principal moments"
  not_physical           | "has a principal moment above the sum of the other two, as no real body does"
}

// A flat plate is exactly on the limit of what's physical, so rounded figures may be just over it.
const rounding_allowance = 1.01

pub fn Inertia.new(matrix: Matrix) -> Inertia {
  if matrix != matrix.transpose() { fail InertiaProblem.not_symmetric }
  [least, middle, most] = principal_axes(matrix)
  if not (least.value > 0.0) { fail InertiaProblem.not_positive }
  if most.value > (least.value + middle.value) * rounding_allowance {
    fail InertiaProblem.not_physical
  }

  inverse = matrix.inverse() else fail InertiaProblem.not_positive
  Inertia { matrix, inverse, least: least.value }
}

// `attitude` takes the body frame to the inertial one. `momentum` is the total for the body and its
// wheels, in the inertial frame. Integrating that, and not the body's rate, means that the wheels
// can't make or lose any, even by rounding.
pub data Motion { attitude: Rotation, momentum: Vector }

// `rate` and `stored`, which is the wheels' momentum, are in the body frame.
pub fn Motion.new(inertia: Inertia, attitude: Rotation, rate: Vector, stored: Vector) -> Motion {
  Motion { attitude, momentum: attitude.rotate(inertia.matrix.apply(rate) + stored) }
}

pub fn Motion.to_body(self, inertial: Vector) -> Vector { @attitude.inverse().rotate(inertial) }

// Returns the body's angular velocity, in its own frame.
pub fn Motion.rate(self, inertia: Inertia, stored: Vector) -> Vector {
  inertia.inverse.apply(@to_body(@momentum) - stored)
}

// What the actuators do during one step, in the body frame. The wheels' momentum changes at a
// steady rate, from `stored_before` to `stored_after`.
pub data Step {
  from: Duration,
  to: Duration,
  stored_before: Vector,
  stored_after: Vector,
  dipole: Vector,
} where from < to

// How fast each part of a Motion changes.
data Slope { attitude: [F64; 4], momentum: Vector }

Slope is vector

// Returns the motion at the end of the step, by the classic fourth-order Runge-Kutta method.
pub fn Motion.after(self, step: Step, inertia: Inertia, environment: Environment) -> Motion {
  // Whatever the wheels do, they don't change the total, even by rounding.
  claim if environment.disturbances.is_empty() and step.dipole == zero {
    is_exactly(result.momentum, @momentum)
  }

  seconds = (step.to - step.from).float_seconds()
  middle = step.from + (step.to - step.from) / 2
  stored_middle = step.stored_before.mix(step.stored_after, 0.5)

  k1 = @slope(step.from, step.stored_before, step.dipole, inertia, environment)
  k2 = @plus(k1 * (seconds / 2.0)).slope(middle, stored_middle, step.dipole, inertia, environment)
  k3 = @plus(k2 * (seconds / 2.0)).slope(middle, stored_middle, step.dipole, inertia, environment)
  k4 = @plus(k3 * seconds).slope(step.to, step.stored_after, step.dipole, inertia, environment)
  moved = @plus((k1 + (k2 + k3) * 2.0 + k4) * (seconds / 6.0))

  attitude = moved.attitude.normalize() else panic("a step is short enough to stay finite")
  Motion { attitude, momentum: moved.momentum }
}

fn Motion.slope(
  self,
  time: Duration,
  stored: Vector,
  dipole: Vector,
  inertia: Inertia,
  environment: Environment,
) -> Slope {
  claim if environment.disturbances.is_empty() and dipole == zero {
    is_exactly(result.momentum, zero)
  }

  half_rate = @rate(inertia, stored) / 2.0
  Slope {
    attitude: @attitude.times(Quat { parts: [half_rate.x, half_rate.y, half_rate.z, 0.0] }).parts,
    momentum: environment.torque(time, @attitude, dipole),
  }
}

fn Motion.plus(self, change: Slope) -> Motion {
  claim if is_exactly(change.momentum, zero) { is_exactly(result.momentum, @momentum) }

  sum = Slope { attitude: @attitude.parts, momentum: @momentum } + change
  Motion { attitude: Quat { parts: sum.attitude }, momentum: sum.momentum }
}
