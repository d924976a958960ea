// Fits a torque to wheels that can't make all of it. Simply dropping the rest would push the camera
// aside, since a craft with products of inertia doesn't turn about the axis of its torque.
import extra/space { Mat3 }
import ./body { Inertia }
import ./geometry { Matrix, Vector, outer_product, without }

// Returns the matrix that takes a torque to one with no part about the dead axes, which are
// perpendicular unit vectors. It gives up the roll first, which leaves the camera's acceleration as
// it was. If that isn't enough, it gives up turning about the dead axes, and about no others.
pub fn without_dead_axes(dead_axes: [Vector], inertia: Inertia, camera: Vector) -> Matrix {
  var fit: Matrix = Mat3.identity()
  for dead in dead_axes {
    fit = cancel(dead, by: fit.apply(inertia.matrix.apply(dead))).times(fit)
  }

  roll = inertia.matrix.apply(camera)
  dead_part = roll - without(dead_axes, roll)
  if dead_part.length() < least_dead_share * roll.length() { return fit }
  fit.times(cancel(dead_part, by: roll))
}

// The wheels can stop a roll if less than this much of the torque for it is about dead axes. To
// give such a roll up would take over twenty times the torque that it stands in for.
const least_dead_share = 0.05

// Returns the torque with as much roll given up as takes away `missing`, the part that the wheels
// can't make. That's only if it's about the camera's axis, to within 30°.
pub fn without_missing_roll(
  torque: Vector,
  missing: Vector,
  inertia: Inertia,
  camera: Vector,
) -> Vector {
  roll = inertia.matrix.apply(camera)
  is_roll = missing.cross(camera).length() < 0.5 * missing.length()
    and missing.dot(roll).abs() > least_dead_share * missing.length() * roll.length()
  if is_roll {
    torque - roll * (missing.length_squared() / missing.dot(roll))
  } else {
    torque
  }
}

// Returns the matrix that adds as much of `by` to a vector as leaves it no part along `axis`.
fn cancel(axis: Vector, by: Vector) -> Matrix {
  Mat3.identity() - outer_product(by, axis) / axis.dot(by)
}
