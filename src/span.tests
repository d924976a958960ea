import vectors { vec3 }
import extra/space { Quat }
import ./geometry { x_axis, y_axis, z_axis }
import ./samples { GridPoint, is_near }

fn units(vectors: [Vector]) -> List<Vector> { vectors.filter_map(vector => vector.normalize()) }

// The rank by exact arithmetic: the size of the largest minor that isn't zero.
fn exact_rank(points: [GridPoint]) -> Int {
  var rank = 0
  for a in points {
    if (a.x, a.y, a.z) != (0, 0, 0) { rank = max(rank, 1) }
    for b in points {
      (x, y, z) = (a.y * b.z - a.z * b.y, a.z * b.x - a.x * b.z, a.x * b.y - a.y * b.x)
      if (x, y, z) != (0, 0, 0) { rank = max(rank, 2) }
      if points.any(c => x * c.x + y * c.y + z * c.z != 0) { rank = 3 }
    }
  }

  rank
}

test "the dead axes are those that exact arithmetic finds, and any that are too weak" (
  points: List<GridPoint>,
) {
  axes = units(points.map(point => point.vector()))
  span = Span.of(axes)
  exactly_dead = span.dead_axes.count(dead => axes.all(axis => axis.dot(dead).abs() < 1e-9))
  expect exactly_dead == 3 - exact_rank(points)
  expect span.dead_axes.size == count_under_limit(axes)
}

test "the shares add up to all of the total that isn't about a dead axis" (
  points: List<GridPoint>,
  total: GridPoint,
) {
  axes = units(points.map(point => point.vector()))
  span = Span.of(axes)
  var made = zero
  for axis in axes { made += axis * span.share(axis, total.vector()) }
  for dead in span.dead_axes { made += dead * dead.dot(total.vector()) }
  expect is_near(made, total.vector(), 1e-8)
}

test "axes in one plane are noticed even when they were rounded" {
  rounded = [
    vec3(0.707, -0.707, 0.0),
    vec3(0.408, 0.408, -0.816),
    vec3(0.802, -0.267, -0.535),
    vec3(-0.152, 0.771, -0.618),
  ]
  [dead] = Span.of(units(rounded)).dead_axes else panic("one axis is dead")
  expect dead.cross(vec3(1.0, 1.0, 1.0)).length() < 0.01
}

type Degrees = Int where 0 <= it < 360

// Rounding moves an axis out of its plane by at most 0.005 × √3, so four can't reach the limit.
test "four wheels in any plane have a dead axis when they're typed to two decimals" (
  turned: GridPoint,
  bearings: [Degrees; 4],
) {
  mounting = Quat.from_rotation_vector(turned.vector())
  typed = bearings.map(bearing => {
    angle = F64(bearing).to_radians()
    mounting.rotate(vec3(angle.cos(), angle.sin(), 0.0)).map(part => part.round_to(2))
  })

  expect not Span.of(units(typed)).dead_axes.is_empty()
}

// The limit that README.md gives.
const dead_below = 0.0175

fn squares_along(axes: [Vector], direction: Vector) -> F64 {
  math.sum_of(axes, axis => axis.dot(direction).powi(2))
}

// Counts the perpendicular directions that are under the limit, without finding any. By the
// Cauchy-Binet formula, these sums are the coefficients of the polynomial whose roots are the sums
// of squares along the principal axes. Descartes' rule of signs counts those under the limit's.
fn count_under_limit(axes: [Vector]) -> Int {
  var lengths = 0.0, areas = 0.0, volumes = 0.0
  for i, a in axes {
    lengths += a.length_squared()
    for j, b in axes[..i] {
      areas += a.cross(b).length_squared()
      volumes += squares_along(axes[..j], a.cross(b))
    }
  }

  x: F64 = dead_below * dead_below
  signs = [
    true,
    3.0 * x - lengths > 0.0,
    (3.0 * x - 2.0 * lengths) * x + areas > 0.0,
    ((x - lengths) * x + areas) * x - volumes > 0.0,
  ]
  var under = 3
  for index in 1..4 {
    if signs[index] != signs[index - 1] { under -= 1 }
  }

  under
}

// The axes are squashed toward a plane or a line, so that they often lean by about the limit.
test "just the axes along which the wheels lean by under 0.0175 are dead" (
  points: List<GridPoint>,
  turned: GridPoint,
) {
  squash = vec3(1.0, each(1.0, 0.013), each(0.004, 0.011))
  mounting = Quat.from_rotation_vector(turned.vector())
  axes = units(points.map(point => mounting.rotate(point.vector() * squash)))
  dead_axes = Span.of(axes).dead_axes
  expect dead_axes.size == count_under_limit(axes)
  for dead in dead_axes { expect squares_along(axes, dead).sqrt() < dead_below }
}

// Two wheels each lean half as far from the plane that lies between them.
test "one wheel that leans a degree out of the plane isn't enough, but a degree and a half is" {
  expect Span.of(units([x_axis, y_axis, x_axis + z_axis * 0.0175])).dead_axes.size == 1
  expect Span.of(units([x_axis, y_axis, x_axis + z_axis * 0.0262])).dead_axes.is_empty()
}

// Four wheels that are spread evenly round a plane, and all lean out of it. Each leans by half of
// the angle, so that the root sum of squares is the whole.
fn leaning(degrees: F64) -> List<Vector> {
  lean = z_axis * (degrees.to_radians() / 2.0)
  units([x_axis + lean, y_axis + lean, -x_axis + lean, -y_axis + lean])
}

test "an axis is dead up to about a degree, however the wheels are mounted" (turned: GridPoint) {
  mounting = Quat.from_rotation_vector(turned.vector())
  too_flat = Span.of(leaning(1.002).map(axis => mounting.rotate(axis)))
  expect too_flat.dead_axes is [dead] and dead.cross(mounting.rotate(z_axis)).length() < 1e-9
  expect Span.of(leaning(1.003).map(axis => mounting.rotate(axis))).dead_axes.is_empty()
}
