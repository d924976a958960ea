// Vectors, matrices and rotations in three dimensions.
import vectors { Vec3, vec3 }
import extra/space { Mat3, Quat }

pub type Vector = Vec3<F64>
pub type Matrix = Mat3<F64>
pub type Rotation = Quat<F64>

pub const zero: Vector = vec3(0.0, 0.0, 0.0)
pub const x_axis: Vector = vec3(1.0, 0.0, 0.0)
pub const y_axis: Vector = vec3(0.0, 1.0, 0.0)
pub const z_axis: Vector = vec3(0.0, 0.0, 1.0)

// Whether each part of `value` is that of `expected`, unless the arithmetic broke down and left
// NaN.
pub spec fn is_exactly(value: Vector, expected: Vector) -> Bool {
  (value.x == expected.x or value.x.is_nan())
    and (value.y == expected.y or value.y.is_nan())
    and (value.z == expected.z or value.z.is_nan())
}

// Returns what's left of v once its parts along some perpendicular unit vectors are taken away.
pub fn without(axes: [Vector], v: Vector) -> Vector {
  var rest = v
  for axis in axes { rest -= axis * axis.dot(rest) }
  rest
}

// An eigenvalue of a symmetric matrix, and its unit eigenvector.
pub data Principal { value: F64, axis: Vector }

// Returns the matrix that maps v to `a * b.dot(v)`.
pub fn outer_product(a: Vector, b: Vector) -> Matrix { Mat3 { x: a * b.x, y: a * b.y, z: a * b.z } }

// Returns v times its own transpose, which maps a vector to its part along a unit v.
pub fn outer_square(v: Vector) -> Matrix { outer_product(v, v) }

// Jacobi's method converges quadratically, so six sweeps reach rounding error.
const jacobi_sweeps = 6

// Returns the eigenvalues and eigenvectors of a symmetric matrix, with the smallest value first.
pub fn principal_axes(matrix: Matrix) -> [Principal; 3] {
  var a = x_axis, b = y_axis, c = z_axis
  for _ in 0..jacobi_sweeps {
    (a, b) = uncouple(matrix, a, b)
    (a, c) = uncouple(matrix, a, c)
    (b, c) = uncouple(matrix, b, c)
  }

  var found = [along(matrix, a), along(matrix, b), along(matrix, c)]
  found.sort_by(principal => principal.value)
  found
}

fn along(matrix: Matrix, axis: Vector) -> Principal {
  Principal { value: axis.dot(matrix.apply(axis)), axis }
}

// Turns two perpendicular axes within their plane, until the matrix doesn't couple them.
fn uncouple(matrix: Matrix, a: Vector, b: Vector) -> (Vector, Vector) {
  (on_a, on_b, coupling) = (along(matrix, a).value, along(matrix, b).value, a.dot(matrix.apply(b)))
  if coupling.abs() <= F64.epsilon() * (on_a.abs() + on_b.abs()) { return (a, b) }
  ratio = (on_b - on_a) / (2.0 * coupling)
  tangent = F64(1.0).copysign(ratio) / (ratio.abs() + (ratio * ratio + 1.0).sqrt())
  cosine = 1.0 / (tangent * tangent + 1.0).sqrt()
  ((a - b * tangent) * cosine, (a * tangent + b) * cosine)
}
