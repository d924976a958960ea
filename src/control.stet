// Chooses the torque that turns the camera to a target and holds it there.
import math { pi }
import extra/space { Quat }
import ./body { Inertia }
import ./envelope { Envelope }
import ./geometry { Vector, zero }

// `bandwidth` is the natural frequency with which the camera settles. Both are in radians a second.
pub data Tuning { bandwidth: F64, max_slew_rate: F64? = none }

// `camera` and `dead_axes` are unit vectors in the body frame.
pub data Controller {
  tuning: Tuning,
  inertia: Inertia,
  camera: Vector,
  envelope: Envelope,
  dead_axes: List<Vector> = [],
}

// A turn is planned so that braking, and swinging the stored momentum round, each take at most this
// much of the wheels' torque. The rest is left for corrections.
const braking_share = 0.5
const gyroscopic_share = 0.3

// Returns the torque that the craft needs from its actuators. All vectors are in the body frame,
// and `momentum` is the total for the body and its wheels.
//
// Near the target, this is a critically damped proportional-derivative controller.
pub fn Controller.torque(self, target: Vector, rate: Vector, momentum: Vector) -> Vector {
  acceleration = (@wanted_rate(target, momentum) - rate) * (2.0 * @tuning.bandwidth)
  torque = @inertia.matrix.apply(acceleration)
  torque * min(@envelope.multiple(torque), 1.0) + rate.cross(momentum)
}

// The camera takes the shortest way, as fast as it can and still stop at the target.
fn Controller.wanted_rate(self, target: Vector, momentum: Vector) -> Vector {
  error = @shortest_turn(target)
  axis = error.normalize() else return zero
  braking = braking_share * @envelope.multiple(@inertia.matrix.apply(axis))
  approach = approach_speed(error.length(), braking, gain: @tuning.bandwidth / 2.0)
  speed = min(approach, gyroscopic_share * @envelope.multiple(axis.cross(momentum)))
  axis * if @tuning.max_slew_rate is some(limit) { min(speed, limit) } else { speed }
}

// An angle under this, in radians, is only rounding.
const negligible = 1e-9

// Returns a rotation vector. To a target that's straight behind, every way is as short, so this
// takes one that the wheels can make.
fn Controller.shortest_turn(self, target: Vector) -> Vector {
  if (target + @camera).length() < negligible {
    live = match @dead_axes {
      [dead] => @camera.cross(dead)
      [first, second] => first.cross(second)
      else => zero
    }

    if live.length() > negligible { return live * (pi / live.length()) }
  }

  turn = Quat.rotation_between(@camera, target) else panic("both are unit vectors")
  turn.to_rotation_vector()
}

// The speed is in proportion to the angle for as long as that needs no more than this deceleration.
// Further out, it follows the curve of steady braking that joins that line smoothly.
fn approach_speed(angle: F64, braking: F64, gain: F64) -> F64 {
  linear_angle = braking / (gain * gain)
  if angle <= linear_angle { return gain * angle }
  (braking * (2.0 * angle - linear_angle)).sqrt()
}
