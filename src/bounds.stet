// Finds the nearest point that keeps within some flat bounds, by Seidel's method.
import ./geometry { Vector, without, zero }

// Holds of a point whose product with `normal` is at most `most`. A normal's length is up to 1.
pub data Bound { normal: Vector, most: F64 }

// Anything under this part of the wanted point's length is only rounding.
const negligible = 1e-12

// Every bound has to hold at zero. Two may leave only a plane between them.
pub fn nearest_within(bounds: [Bound], wanted: Vector) -> Vector {
  slack = negligible * wanted.length()
  found = nearest_along([], bounds, wanted, slack)
  if found.length() > slack { found } else { zero }
}

// Doesn't move the point along any of `held`, which are perpendicular unit vectors. If the best
// point so far breaks a bound, then the best that keeps it lies on its plane.
fn nearest_along(held: [Vector], bounds: [Bound], start: Vector, slack: F64) -> Vector {
  var best = start
  for index, bound in bounds {
    if bound.normal.dot(best) <= bound.most + slack { continue }

    // The second pass takes out the first one's rounding.
    across = without(held, without(held, bound.normal))
    if across.length() <= negligible { continue }
    onto = start + across * ((bound.most - bound.normal.dot(start)) / across.length_squared())
    best = nearest_along(held + [across / across.length()], bounds[..index], onto, slack)
  }

  best
}
