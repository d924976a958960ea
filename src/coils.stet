// Sheds momentum by pushing against the magnetic field.
import ./geometry { Vector, zero }

// There's a coil along each body axis, and `max_dipole` has their limits in A·m². They aim to shed
// momentum with the time constant `unload_time`.
pub data Coils { max_dipole: Vector, unload_time: Duration } where unload_time >= 1s

// Returns the dipole whose torque opposes the part of the momentum that lies across the field. No
// dipole can touch the part along it. All vectors are in the body frame.
pub fn Coils.dipole(self, momentum: Vector, field: Vector) -> Vector {
  strength_squared = field.length_squared()
  if strength_squared == 0.0 { return zero }
  wanted = momentum.cross(field) / (strength_squared * @unload_time.float_seconds())

  // Each coil sheds momentum by itself, so one that's weak or missing needn't hold the others back.
  wanted.max(-@max_dipole).min(@max_dipole)
}
