import ./samples { GridPoint, is_near }

test "principal axes are perpendicular eigenvectors, in order" (
  a: GridPoint,
  b: GridPoint,
  c: GridPoint,
) {
  matrix = outer_square(a.vector()) + outer_square(b.vector()) - outer_square(c.vector())
  found = principal_axes(matrix)
  for principal in found {
    expect principal.axis.length().is_near(1.0, 1e-12)
    expect is_near(matrix.apply(principal.axis), principal.axis * principal.value, 1e-11)
  }

  expect found[0].value <= found[1].value <= found[2].value
  expect found[0].axis.cross(found[1].axis).dot(found[2].axis).abs().is_near(1.0, 1e-12)
}
