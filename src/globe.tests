// A separate model of the orbit and the Earth, made of plain rotations. It reads an orbit's
// figures, and calls none of the program's code.
import extra/space { Quat }
import ./geometry { Vector, x_axis, y_axis, z_axis }
import ./orbit { Orbit, Spot }

const radius_km = 6378.137

fn turned(vector: Vector, axis: Vector, angle: F64) -> Vector {
  Quat.from_rotation_vector(axis * angle).rotate(vector)
}

pub fn craft_position(orbit: Orbit, seconds: F64) -> Vector {
  distance = radius_km + orbit.altitude
  speed = (398_600.4418 / distance).sqrt()
  in_plane = turned(x_axis * distance, z_axis, orbit.phase + speed * seconds / distance)
  turned(turned(in_plane, x_axis, orbit.inclination), z_axis, orbit.node)
}

pub fn spot_position(orbit: Orbit, spot: Spot, seconds: F64) -> Vector {
  on_earth = turned(turned(x_axis * radius_km, y_axis, -spot.latitude), z_axis, spot.longitude)
  turned(on_earth, z_axis, orbit.greenwich + 7.292115e-5 * seconds)
}
