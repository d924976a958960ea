// Which ways a set of wheel axes can turn the craft.
import math
import extra/space { Mat3 }
import ./geometry { Matrix, Vector, outer_square, principal_axes, zero }

// A direction is dead if the wheels' leverage about it is under this. That's about a degree, so
// four axes in one plane still count as such when typed to two decimals.
const least_leverage = 0.0175

// While some wheels are at their limits, the rest stand in for them with as little as this.
const least_stand_in_leverage = 0.002

// The root sum of squares of the axes' parts along a direction. All are unit vectors.
fn leverage(axes: [Vector], direction: Vector) -> F64 {
  math.sum_of(axes, axis => axis.dot(direction).powi(2)).sqrt()
}

// `dead_axes` are perpendicular unit vectors about which the wheels can't turn the craft.
pub type Span { pub readonly dead_axes: List<Vector>, pseudo_inverse: Matrix }

// The axes are unit vectors.
pub fn Span.of(axes: [Vector]) -> Span {
  span_where(axes, direction => leverage(axes, direction) >= least_leverage)
}

// Returns the span of some of this one's axes, when they stand in for the others. They leave alone
// any direction that's more along its dead axes than across them.
pub fn Span.of_stand_ins(self, axes: [Vector]) -> Span {
  span_where(axes, direction => {
    is_dead = leverage(@dead_axes, direction).powi(2) > 0.5
    not is_dead and leverage(axes, direction) >= least_stand_in_leverage
  })
}

fn span_where(axes: [Vector], is_live: fn(Vector) -> Bool) -> Span {
  var gram = Mat3.from_scale(zero), pseudo_inverse = Mat3.from_scale(zero)
  for axis in axes { gram += outer_square(axis) }

  var dead_axes = List<Vector>()
  for principal in principal_axes(gram) {
    if not is_live(principal.axis) {
      dead_axes.push(principal.axis)
    } else {
      pseudo_inverse += outer_square(principal.axis) / principal.value
    }
  }

  Span { dead_axes, pseudo_inverse }
}

// Returns how much of `total` falls to the wheel on this axis. The shares add up to as much of the
// total as the axes can make, and have the least sum of squares of any that do.
pub fn Span.share(self, axis: Vector, total: Vector) -> F64 {
  axis.dot(@pseudo_inverse.apply(total))
}
