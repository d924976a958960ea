// Which ways a set of wheel axes can turn the craft.
import math
import extra/space { Mat3 }
import ./geometry { Matrix, Vector, outer_square, principal_axes, zero }

// A direction is dead if the root sum of squares of the axes' parts along it is under this. That's
// about a tenth of a degree, so axes in one plane still count as such when typed to three decimals.
const least_leverage = 0.002

// Whether wheels on these axes can turn the craft about this direction. All are unit vectors.
fn has_leverage(axes: [Vector], direction: Vector) -> Bool {
  math.sum_of(axes, axis => axis.dot(direction).powi(2)).sqrt() >= least_leverage
}

// `dead_axes` are perpendicular unit vectors about which the wheels can't turn the craft.
pub type Span { pub readonly dead_axes: List<Vector>, pseudo_inverse: Matrix }

// The axes are unit vectors.
pub fn Span.of(axes: [Vector]) -> Span {
  var gram = Mat3.from_scale(zero), pseudo_inverse = Mat3.from_scale(zero)
  for axis in axes { gram += outer_square(axis) }

  var dead_axes = List<Vector>()
  for principal in principal_axes(gram) {
    if not has_leverage(axes, principal.axis) {
      dead_axes.push(principal.axis)
    } else {
      pseudo_inverse += outer_square(principal.axis) / principal.value
    }
  }

  Span { dead_axes, pseudo_inverse }
}

// Returns how much of `total` falls to the wheel on this axis. The shares add up to as much of the
// total as the axes can make, and have the least sum of squares of any that do.
pub fn Span.share(self, axis: Vector, total: Vector) -> F64 {
  axis.dot(@pseudo_inverse.apply(total))
}
