// What the wheels can do to the craft, and what gives way when they can't do all that's asked. All
// vectors are in the body frame.
//
// The roll gives way, where that's enough to keep the pointing. Simply dropping the torque that the
// wheels can't make would push the camera aside, since a craft with products of inertia doesn't
// turn about the axis of its torque.
import extra/space { Mat3 }
import ./body { Inertia }
import ./envelope { Envelope }
import ./geometry { Matrix, Vector, outer_product, without }
import ./wheel_set { WheelSet }

// `camera` and `dead_axes` are unit vectors. `to_live` follows from the dead axes, and takes a
// torque to the one that the wheels make in its place, which has no part about them.
pub type Authority {
  inertia: Inertia,
  camera: Vector,
  pub readonly envelope: Envelope,
  pub readonly dead_axes: List<Vector>,
  to_live: Matrix,
}

pub fn Authority.new(wheels: WheelSet, inertia: Inertia, camera: Vector) -> Authority {
  Authority {
    inertia,
    camera,
    envelope: Envelope.of(wheels),
    dead_axes: wheels.span.dead_axes,
    to_live: without_dead_axes(wheels.span.dead_axes, inertia, camera),
  }
}

// Returns how many times over the wheels could make what stands in for this torque.
pub fn Authority.multiple(self, torque: Vector) -> F64 {
  @envelope.multiple(@to_live.apply(torque))
}

// The torque that the craft needs. `turning` changes its rate, and `gyroscopic` swings its momentum
// round as it turns.
pub data Demand { turning: Vector, gyroscopic: Vector }

// Returns the torque for the wheels to put on the craft for this long, while the coils put theirs
// on it. The roll can give way three times, in this order:
// 1. For a weak wheel. This takes only the turning, since the other torques can't be put off.
// 2. For a missing wheel, which leaves a dead axis.
// 3. For a full wheel. This comes last, since it goes by what the wheels would really make.
pub fn Authority.fit(
  self,
  demand: Demand,
  coil_torque: Vector,
  wheels: WheelSet,
  seconds: F64,
) -> Vector {
  needed = @within_strength(demand.turning) + demand.gyroscopic - coil_torque
  live = @to_live.apply(needed)
  @within_room(live, wheels, seconds)
}

// A ratio that's within this of 1 is only off by rounding.
const negligible = 1e-9

// If it's only stopping a roll that the wheels are too weak for, that's what gives way. Otherwise
// all of the torque is scaled down.
fn Authority.within_strength(self, torque: Vector) -> Vector {
  multiple = @multiple(torque)
  if multiple >= 1.0 { return torque }
  live = @to_live.apply(torque)
  rolling = @give_up_roll(live, lacking: @envelope.excess(live))
  asks_less_roll = @roll_acceleration(rolling) <= @roll_acceleration(live)
  if asks_less_roll and @multiple(rolling) >= 1.0 - negligible {
    rolling
  } else {
    torque * multiple
  }
}

fn Authority.roll_acceleration(self, torque: Vector) -> F64 {
  @inertia.inverse.apply(torque).dot(@camera).abs()
}

// The wheels' own torque is opposite to the one that they put on the craft.
fn Authority.within_room(self, torque: Vector, wheels: WheelSet, seconds: F64) -> Vector {
  if not wheels.any_could_be_full_after(seconds) { return torque }
  @give_up_roll(torque, lacking: -wheels.shortfall(-torque, seconds))
}

// A roll gives way only if at least this much of the torque for it is about an axis that the wheels
// lack, whether that's dead, weak or full. With less, giving it up would take over twenty times the
// torque that it stands in for.
const least_lacking_share = 0.05

// Weak or full wheels count as unable to roll if what they lack is within 30° of the camera's axis.
// This is the sine of that.
const most_off_camera = 0.5

// Returns the torque with as much roll given up as takes away the part that the wheels are lacking.
// If they lack something other than roll, it's left as it is.
fn Authority.give_up_roll(self, torque: Vector, lacking: Vector) -> Vector {
  roll = @inertia.matrix.apply(@camera)
  is_roll = lacking.cross(@camera).length() < most_off_camera * lacking.length()
    and lacking.dot(roll).abs() > least_lacking_share * lacking.length() * roll.length()
  if is_roll {
    torque - roll * (lacking.length_squared() / lacking.dot(roll))
  } else {
    torque
  }
}

// Returns the matrix that takes a torque to one with no part about the dead axes, which are
// perpendicular unit vectors. It gives up the roll first, which leaves the camera's acceleration as
// it was. If that isn't enough, it gives up turning about the dead axes, and about no others.
fn without_dead_axes(dead_axes: [Vector], inertia: Inertia, camera: Vector) -> Matrix {
  var fit: Matrix = Mat3.identity()
  for dead in dead_axes {
    fit = cancel(dead, by: fit.apply(inertia.matrix.apply(dead))).times(fit)
  }

  roll = inertia.matrix.apply(camera)
  dead_part = roll - without(dead_axes, roll)
  if dead_part.length() < least_lacking_share * roll.length() { return fit }
  fit.times(cancel(dead_part, by: roll))
}

// Returns the matrix that adds as much of `by` to a vector as leaves it no part along `axis`.
fn cancel(axis: Vector, by: Vector) -> Matrix {
  Mat3.identity() - outer_product(by, axis) / axis.dot(by)
}
