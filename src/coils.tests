import vectors { vec3 }
import ./geometry { x_axis, z_axis }
import ./samples { GridPoint, is_near }

test "strong coils shed the momentum across the field in their unload time" {
  coils = Coils { max_dipole: vec3(100.0, 100.0, 100.0), unload_time: 100s }
  field = z_axis * 3e-5
  expect is_near(coils.dipole(vec3(0.1, 0.0, 0.2), field).cross(field), x_axis * -0.001, 1e-15)
}

test "coils keep to their limits, and never add momentum" (
  limits: GridPoint,
  momentum: GridPoint,
  field: GridPoint,
) {
  coils = Coils { max_dipole: limits.vector().abs(), unload_time: 100s }
  (stored, tesla) = (momentum.vector() * 0.005, field.vector() * 1e-5)
  dipole = coils.dipole(stored, tesla)
  for axis in 0..3 {
    expect dipole.component(axis).abs() <= coils.max_dipole.component(axis)
  }

  expect dipole.cross(tesla).dot(stored) <= 1e-20
}

test "coils that are held back keep to their limits and their bounds, and never add momentum" (
  limits: GridPoint,
  momentum: GridPoint,
  field: GridPoint,
  barred: List<GridPoint>,
) {
  coils = Coils { max_dipole: limits.vector().abs(), unload_time: 100s }
  (stored, tesla) = (momentum.vector() * 0.005, field.vector() * 1e-5)
  bounds = barred.map(way => Bound { normal: way.vector().normalize_or_zero(), most: 0.0 })
  dipole = coils.dipole_within(bounds, stored, tesla, tesla)
  for axis in 0..3 {
    expect dipole.component(axis).abs() <= coils.max_dipole.component(axis)
  }

  for bound in bounds { expect bound.normal.dot(dipole.cross(tesla)) <= 1e-15 }
  expect dipole.cross(tesla).dot(stored) <= 1e-20
  if barred.is_empty() { expect is_near(dipole, coils.dipole(stored, tesla), 1e-9) }
}
