// Chooses the torque that turns the camera to a target and holds it there.
import math { pi }
import extra/space { Quat }
import ./authority { Authority, Demand }
import ./body { Inertia }
import ./geometry { Vector, zero }

// `bandwidth` is the natural frequency with which the camera settles. Both are in radians a second.
pub data Tuning { bandwidth: F64, max_slew_rate: F64? = none }

// `camera` is a unit vector in the body frame. Turns are planned for what `authority` allows.
pub data Controller { tuning: Tuning, inertia: Inertia, camera: Vector, authority: Authority }

// A turn is planned so that braking, and swinging the stored momentum round, each take at most this
// much of the wheels' torque. The rest is left for corrections.
const braking_share = 0.5
const gyroscopic_share = 0.3

// Returns the torque that the craft needs from its actuators. All vectors are in the body frame,
// and `momentum` is the total for the body and its wheels.
//
// Near the target, this is a critically damped proportional-derivative controller.
pub fn Controller.demand(self, target: Vector, rate: Vector, momentum: Vector) -> Demand {
  wanted = @wanted_rate(target, momentum, @tuning.max_slew_rate)
  @demand_for((wanted - rate) * @rate_gain(), rate, momentum)
}

// Returns a torque that only slows the craft. Whatever part of it the wheels make takes energy
// away.
pub fn Controller.damping_torque(self, rate: Vector) -> Vector {
  rate * (-@rate_gain() * @inertia.least)
}

// The angular velocity of the line to a moving target, and its mean acceleration during a step of
// this length.
pub data Sweep { rate: Vector, acceleration: Vector, seconds: F64 }

// Like `demand`, for a target that moves. The craft is given the target's own rate and
// acceleration, so it needs no error to keep up.
pub fn Controller.following_demand(
  self,
  target: Vector,
  sweep: Sweep,
  rate: Vector,
  momentum: Vector,
) -> Demand {
  slew = @without_roll(rate)
  wanted = @wanted_rate(target, momentum) + sweep.rate

  // The body sees the sweep change by its own turning, too.
  change = sweep.acceleration - rate.cross(sweep.rate)
  unlimited = @without_roll((wanted - rate) * @rate_gain() + change)
  stop_roll = (slew - rate) * @rate_gain()
  @demand_for(@within_slew_limit(unlimited, slew, sweep.seconds) + stop_roll, rate, momentum)
}

// Returns the nearest acceleration that ends the step within the limit. A slew that's already over
// the limit is brought down to it as any other rate would be.
fn Controller.within_slew_limit(self, acceleration: Vector, slew: Vector, seconds: F64) -> Vector {
  limit = @tuning.max_slew_rate else return acceleration
  ceiling = limit + max(slew.length() - limit, 0.0) * (1.0 - @rate_gain() * seconds)
  next = slew + acceleration * seconds
  if next.length() <= ceiling { return acceleration }
  (next * (ceiling / next.length()) - slew) / seconds
}

fn Controller.without_roll(self, turn: Vector) -> Vector { turn - @camera * turn.dot(@camera) }

// How much of an error in the rate is taken out each second.
fn Controller.rate_gain(self) -> F64 { 2.0 * @tuning.bandwidth }

fn Controller.demand_for(self, acceleration: Vector, rate: Vector, momentum: Vector) -> Demand {
  Demand { turning: @inertia.matrix.apply(acceleration), gyroscopic: rate.cross(momentum) }
}

// The camera takes the shortest way, as fast as it can and still stop at the target.
fn Controller.wanted_rate(self, target: Vector, momentum: Vector, max_rate: F64? = none) -> Vector {
  error = @shortest_turn(target)
  axis = error.normalize() else return zero
  braking = braking_share * @authority.multiple(@inertia.matrix.apply(axis))
  approach = approach_speed(error.length(), braking, gain: @tuning.bandwidth / 2.0)
  speed = min(approach, gyroscopic_share * @authority.multiple(axis.cross(momentum)))
  axis * if max_rate is some(limit) { min(speed, limit) } else { speed }
}

// An angle in radians that's under this is only rounding.
const negligible = 1e-9

// Returns a rotation vector. To a target that's straight behind, every way is as short, so this
// takes one that the wheels can make.
fn Controller.shortest_turn(self, target: Vector) -> Vector {
  if (target + @camera).length() < negligible {
    live = match @authority.dead_axes {
      [dead] => @camera.cross(dead)
      [first, second] => first.cross(second)
      else => zero
    }

    if live.length() > negligible { return live * (pi / live.length()) }
  }

  turn = Quat.rotation_between(@camera, target) else panic("both are unit vectors")
  turn.to_rotation_vector()
}

// The speed is in proportion to the angle for as long as that needs no more than this deceleration.
// Further out, it follows the curve of steady braking that joins that line smoothly.
fn approach_speed(angle: F64, braking: F64, gain: F64) -> F64 {
  linear_angle = braking / (gain * gain)
  if angle <= linear_angle { return gain * angle }
  (braking * (2.0 * angle - linear_angle)).sqrt()
}
