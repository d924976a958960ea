// The motion of a rigid body that carries spinning wheels.
import extra/space { Quat }
import ./environment { Environment }
import ./geometry { Matrix, Rotation, Vector, is_exactly, principal_axes, zero }

// The inertia of the whole craft, in its body frame.
pub type Inertia {
  pub readonly matrix: Matrix,
  pub readonly inverse: Matrix,
  pub readonly least: F64,
}

pub table InertiaProblem | message: Str {
  not_symmetric          | "must be symmetric"
  not_positive           | "must have three positive principal moments"
  not_physical           | "has a principal moment above the sum of the other two, as no real body does"
}

// A flat plate is exactly on the limit of what's physical, so rounded figures may be just over it.
const rounding_allowance = 1.01

pub fn Inertia.new(matrix: Matrix) -> Inertia {
  if matrix != matrix.transpose() { fail InertiaProblem.not_symmetric }
  [least, middle, most] = principal_axes(matrix)
  if not (least.value > 0.0) { fail InertiaProblem.not_positive }
  if most.value > (least.value + middle.value) * rounding_allowance {
    fail InertiaProblem.not_physical
  }

  inverse = matrix.inverse() else fail InertiaProblem.not_positive
  Inertia { matrix, inverse, least: least.value }
}

// `attitude` takes the body frame to the inertial one. `momentum` is the total for the body and its
// wheels, in the inertial frame. Integrating that, and not the body's rate, means that the wheels
// can't make or lose any, even by rounding.
pub data Motion { attitude: Rotation, momentum: Vector }

// `rate` and `stored`, which is the wheels' momentum, are in the body frame.
pub fn Motion.new(inertia: Inertia, attitude: Rotation, rate: Vector, stored: Vector) -> Motion {
  Motion { attitude, momentum: attitude.rotate(inertia.matrix.apply(rate) + stored) }
}

pub fn Motion.to_body(self, inertial: Vector) -> Vector { @attitude.inverse().rotate(inertial) }

// Returns the body's angular velocity, in its own frame.
pub fn Motion.rate(self, inertia: Inertia, stored: Vector) -> Vector {
  inertia.inverse.apply(@to_body(@momentum) - stored)
}

// What the actuators do during one step, in the body frame. The wheels' momentum changes at a
// steady rate, from `stored_before` to `stored_after`.
pub data Step {
  from: Duration,
  to: Duration,
  stored_before: Vector,
  stored_after: Vector,
  dipole: Vector,
} where from < to

fn Step.seconds(self) -> F64 { (@to - @from).float_seconds() }

// The actuators at one moment of a step.
data Stage { time: Duration, stored: Vector, dipole: Vector }

type Parts = Int where 1 <= it <= 8

// Returns the moment at which `done` of the step's equal parts are over.
fn Step.stage(self, done: Int, parts: Parts) -> Stage {
  Stage {
    time: @from + (@to - @from) * done / parts,
    stored: @stored_before + (@stored_after - @stored_before) * (F64(done) / F64(parts)),
    dipole: @dipole,
  }
}

// How fast each part of a Motion changes, or how much.
data Slope { attitude: [F64; 4], momentum: Vector }

Slope is vector

// The body can't spin or wobble faster than it would with all this momentum on its lightest axis.
pub fn Motion.fastest_spin(self, inertia: Inertia, stored: Vector) -> F64 {
  (@momentum.length() + stored.length()) / inertia.least
}

// Returns the motion at the end of the step.
pub fn Motion.after(self, step: Step, inertia: Inertia, environment: Environment) -> Motion {
  // Whatever the wheels do, they don't change the total, even by rounding.
  claim if environment.disturbances.is_empty() and step.dipole == zero {
    is_exactly(result.momentum, @momentum)
  }

  moved = @plus(
    if @needs_eighth_order(step, inertia) {
      @eighth_order_change(step, inertia, environment)
    } else {
      @fourth_order_change(step, inertia, environment)
    }
  )

  attitude = moved.attitude.normalize() else panic("a step is short enough to stay finite")
  Motion { attitude, momentum: moved.momentum }
}

// How much of its size a wobble may gain or lose in a second. That's a part in 10,000 in a day.
const most_fading = 1e-4 / 86_400.0

// If a craft turns less than this in a step, in radians, any wobble that could fade is too small to
// show in a report.
const negligible_turn = 2e-8

// A fourth-order step changes a wobble's size by about the sixth power of its phase, over 144. That
// has the same sign in every step, so it adds up.
fn Motion.needs_eighth_order(self, step: Step, inertia: Inertia) -> Bool {
  seconds = step.seconds()
  phase = @fastest_spin(inertia, step.stored_before) * seconds
  phase.powi(6) / 144.0 > most_fading * seconds
    and @rate(inertia, step.stored_before).length() * seconds > negligible_turn
}

// The classic Runge-Kutta method.
fn Motion.fourth_order_change(
  self,
  step: Step,
  inertia: Inertia,
  environment: Environment,
) -> Slope {
  claim if environment.disturbances.is_empty() and step.dipole == zero {
    is_exactly(result.momentum, zero)
  }

  seconds = step.seconds()
  k1 = @slope(step.stage(0, 2), inertia, environment)
  k2 = @plus(k1 * (seconds / 2.0)).slope(step.stage(1, 2), inertia, environment)
  k3 = @plus(k2 * (seconds / 2.0)).slope(step.stage(1, 2), inertia, environment)
  k4 = @plus(k3 * seconds).slope(step.stage(2, 2), inertia, environment)
  (k1 + (k2 + k3) * 2.0 + k4) * (seconds / 6.0)
}

// Gragg's method. The midpoint rule's error has only even powers of its step, and these weights
// cancel the first three.
fn Motion.eighth_order_change(
  self,
  step: Step,
  inertia: Inertia,
  environment: Environment,
) -> Slope {
  claim if environment.disturbances.is_empty() and step.dipole == zero {
    is_exactly(result.momentum, zero)
  }

  first = @slope(step.stage(0, 2), inertia, environment)
  @midpoint_change(2, first, step, inertia, environment) * (-1.0 / 360.0)
    + @midpoint_change(4, first, step, inertia, environment) * (16.0 / 45.0)
    + @midpoint_change(6, first, step, inertia, environment) * (-729.0 / 280.0)
    + @midpoint_change(8, first, step, inertia, environment) * (1024.0 / 315.0)
}

// Takes the step in this many parts, from its `first` slope.
fn Motion.midpoint_change(
  self,
  parts: Parts,
  first: Slope,
  step: Step,
  inertia: Inertia,
  environment: Environment,
) -> Slope {
  claim if environment.disturbances.is_empty()
      and step.dipole == zero
      and is_exactly(first.momentum, zero) {
    is_exactly(result.momentum, zero)
  }

  seconds = step.seconds() / F64(parts)
  var earlier = first * 0.0, change = first * seconds
  for done in 1..parts {
    slope = @plus(change).slope(step.stage(done, parts), inertia, environment)
    (earlier, change) = (change, earlier + slope * (2.0 * seconds))
  }

  change
}

fn Motion.slope(self, stage: Stage, inertia: Inertia, environment: Environment) -> Slope {
  claim if environment.disturbances.is_empty() and stage.dipole == zero {
    is_exactly(result.momentum, zero)
  }

  // Inside a step, the attitude's length strays from 1, and it would then distort what it turns.
  unit = Motion {
    ..self,
    attitude: @attitude.normalize() else panic("a step is short enough to stay finite"),
  }

  half_rate = unit.rate(inertia, stage.stored) / 2.0
  Slope {
    attitude: @attitude.times(Quat { parts: [half_rate.x, half_rate.y, half_rate.z, 0.0] }).parts,
    momentum: environment.torque(stage.time, unit.attitude, stage.dipole),
  }
}

fn Motion.plus(self, change: Slope) -> Motion {
  claim if is_exactly(change.momentum, zero) { is_exactly(result.momentum, @momentum) }

  sum = Slope { attitude: @attitude.parts, momentum: @momentum } + change
  Motion { attitude: Quat { parts: sum.attitude }, momentum: sum.momentum }
}
