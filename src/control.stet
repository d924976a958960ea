// Chooses the torque that turns the camera to a target and holds it there.
import math { pi }
import extra/space { Mat3, Quat }
import ./body { Inertia }
import ./envelope { Envelope }
import ./geometry { Matrix, Vector, zero }
import ./steering { without_missing_roll }

// `bandwidth` is the natural frequency with which the camera settles. Both are in radians a second.
pub data Tuning { bandwidth: F64, max_slew_rate: F64? = none }

// `camera` and `dead_axes` are unit vectors in the body frame. `fit` takes a torque to the one that
// the wheels make in its place, which has no part about a dead axis.
pub data Controller {
  tuning: Tuning,
  inertia: Inertia,
  camera: Vector,
  envelope: Envelope,
  dead_axes: List<Vector> = [],
  fit: Matrix = Mat3.identity(),
}

// A turn is planned so that braking, and swinging the stored momentum round, each take at most this
// much of the wheels' torque. The rest is left for corrections.
const braking_share = 0.5
const gyroscopic_share = 0.3

// Returns the torque that the craft needs from its actuators. All vectors are in the body frame,
// and `momentum` is the total for the body and its wheels.
//
// Near the target, this is a critically damped proportional-derivative controller.
pub fn Controller.torque(self, target: Vector, rate: Vector, momentum: Vector) -> Vector {
  wanted = @wanted_rate(target, momentum, @tuning.max_slew_rate)
  @torque_for((wanted - rate) * @rate_gain(), rate, momentum)
}

// Returns a torque that only slows the craft. Whatever part of it the wheels make takes energy
// away.
pub fn Controller.damping_torque(self, rate: Vector) -> Vector {
  rate * (-@rate_gain() * @inertia.least)
}

// The angular velocity of the line to a moving target, and its mean acceleration during a step of
// this length.
pub data Sweep { rate: Vector, acceleration: Vector, seconds: F64 }

// Like `torque`, for a target that moves. The craft is given the target's own rate and
// acceleration, so it needs no error to keep up.
pub fn Controller.following_torque(
  self,
  target: Vector,
  sweep: Sweep,
  rate: Vector,
  momentum: Vector,
) -> Vector {
  slew = @without_roll(rate)
  wanted = @wanted_rate(target, momentum) + sweep.rate

  // The body sees the sweep change by its own turning, too.
  change = sweep.acceleration - rate.cross(sweep.rate)
  unlimited = @without_roll((wanted - rate) * @rate_gain() + change)
  stop_roll = (slew - rate) * @rate_gain()
  @torque_for(@within_slew_limit(unlimited, slew, sweep.seconds) + stop_roll, rate, momentum)
}

// Returns the nearest acceleration that ends the step within the limit. A slew that's already over
// the limit is brought down to it as any other rate would be.
fn Controller.within_slew_limit(self, acceleration: Vector, slew: Vector, seconds: F64) -> Vector {
  limit = @tuning.max_slew_rate else return acceleration
  ceiling = limit + max(slew.length() - limit, 0.0) * (1.0 - @rate_gain() * seconds)
  next = slew + acceleration * seconds
  if next.length() <= ceiling { return acceleration }
  (next * (ceiling / next.length()) - slew) / seconds
}

fn Controller.without_roll(self, turn: Vector) -> Vector { turn - @camera * turn.dot(@camera) }

// How much of an error in the rate is taken out each second.
fn Controller.rate_gain(self) -> F64 { 2.0 * @tuning.bandwidth }

fn Controller.torque_for(self, acceleration: Vector, rate: Vector, momentum: Vector) -> Vector {
  @within_envelope(@inertia.matrix.apply(acceleration)) + rate.cross(momentum)
}

// If it's only stopping a roll that the wheels are too weak for, that's what gives way. Otherwise
// all of the torque is scaled down.
fn Controller.within_envelope(self, torque: Vector) -> Vector {
  multiple = @multiple(torque)
  if multiple >= 1.0 { return torque }
  live = @fit.apply(torque)
  rolling = without_missing_roll(live, @envelope.excess(live), @inertia, @camera)
  asks_less_roll = @roll_acceleration(rolling) <= @roll_acceleration(live)
  if asks_less_roll and @multiple(rolling) >= 1.0 - negligible {
    rolling
  } else {
    torque * multiple
  }
}

fn Controller.roll_acceleration(self, torque: Vector) -> F64 {
  @inertia.inverse.apply(torque).dot(@camera).abs()
}

// Returns how many times over the wheels could make what stands in for this torque.
fn Controller.multiple(self, torque: Vector) -> F64 { @envelope.multiple(@fit.apply(torque)) }

// The camera takes the shortest way, as fast as it can and still stop at the target.
fn Controller.wanted_rate(self, target: Vector, momentum: Vector, max_rate: F64? = none) -> Vector {
  error = @shortest_turn(target)
  axis = error.normalize() else return zero
  braking = braking_share * @multiple(@inertia.matrix.apply(axis))
  approach = approach_speed(error.length(), braking, gain: @tuning.bandwidth / 2.0)
  speed = min(approach, gyroscopic_share * @multiple(axis.cross(momentum)))
  axis * if max_rate is some(limit) { min(speed, limit) } else { speed }
}

// An angle in radians or a ratio that's under this is only rounding.
const negligible = 1e-9

// Returns a rotation vector. To a target that's straight behind, every way is as short, so this
// takes one that the wheels can make.
fn Controller.shortest_turn(self, target: Vector) -> Vector {
  if (target + @camera).length() < negligible {
    live = match @dead_axes {
      [dead] => @camera.cross(dead)
      [first, second] => first.cross(second)
      else => zero
    }

    if live.length() > negligible { return live * (pi / live.length()) }
  }

  turn = Quat.rotation_between(@camera, target) else panic("both are unit vectors")
  turn.to_rotation_vector()
}

// The speed is in proportion to the angle for as long as that needs no more than this deceleration.
// Further out, it follows the curve of steady braking that joins that line smoothly.
fn approach_speed(angle: F64, braking: F64, gain: F64) -> F64 {
  linear_angle = braking / (gain * gain)
  if angle <= linear_angle { return gain * angle }
  (braking * (2.0 * angle - linear_angle)).sqrt()
}
