// Sheds momentum by pushing against the magnetic field.
import ./bounds { Bound, nearest_within }
import ./geometry { Vector, x_axis, y_axis, z_axis, zero }

// There's a coil along each body axis, and `max_dipole` has their limits in A·m². They aim to shed
// momentum with the time constant `unload_time`.
pub data Coils { max_dipole: Vector, unload_time: Duration } where unload_time >= 1s

// Each coil sheds momentum by itself, so one that's weak or missing needn't hold the others back.
// All vectors are in the body frame.
pub fn Coils.dipole(self, momentum: Vector, field: Vector) -> Vector {
  @within_limits(@wanted(momentum, field))
}

// Like `dipole`, but its torque in `mean_field` keeps within these bounds, which allow no torque at
// all. It's the nearest such dipole to the wanted one, so it sheds momentum if any of them does.
pub fn Coils.dipole_within(
  self,
  torque_bounds: [Bound],
  momentum: Vector,
  field: Vector,
  mean_field: Vector,
) -> Vector {
  along_field = mean_field.normalize() else return zero
  var bounds = torque_bounds.map(bound => Bound {
    normal: along_field.cross(bound.normal),
    most: bound.most / mean_field.length(),
  })

  for axis in [x_axis, y_axis, z_axis] {
    for normal in [axis, -axis] { bounds.push(Bound { normal, most: @max_dipole.dot(axis) }) }
  }

  // The limits only take up rounding here.
  @within_limits(nearest_within(bounds, @wanted(momentum, field)))
}

// Returns the dipole whose torque opposes the part of the momentum that lies across the field. No
// dipole can touch the part along it.
fn Coils.wanted(self, momentum: Vector, field: Vector) -> Vector {
  strength_squared = field.length_squared()
  if strength_squared == 0.0 { return zero }
  momentum.cross(field) / (strength_squared * @unload_time.float_seconds())
}

fn Coils.within_limits(self, dipole: Vector) -> Vector { dipole.max(-@max_dipole).min(@max_dipole) }
