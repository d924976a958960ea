import ./samples { GridPoint }

type Room = Int where 0 <= it <= 2

// Whole normals are often opposite or in one plane, and a room of 0 makes many bounds meet.
test "the point keeps every bound, and no other that does is nearer" (
  drawn: List<(GridPoint, Room)>,
  wanted: GridPoint,
) {
  bounds =
    drawn.map(((normal, room)) => Bound { normal: normal.vector() / 6.0, most: F64(room) / 6.0 })
  found = nearest_within(bounds, wanted.vector())
  for bound in bounds { expect bound.normal.dot(found) <= bound.most + 1e-9 }

  // The allowed points are convex, so none lies toward the wanted one from the nearest.
  for x in -3..=3 {
    for y in -3..=3 {
      for z in -3..=3 {
        other = GridPoint { x, y, z }.vector() / 2.0
        if drawn.all(((normal, room)) => normal.vector().dot(other) <= F64(room)) {
          expect (other - found).dot(wanted.vector() - found) <= 1e-9
        }
      }
    }
  }
}
