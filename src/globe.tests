// A separate model of the orbit and the Earth, made of plain rotations. It reads an orbit's
// figures, and calls none of the program's code.
import extra/space { Quat }
import ./geometry { Vector, x_axis, y_axis, z_axis }
import ./orbit { Orbit, Spot, Subject }

const radius_km = 6378.137

fn turned(vector: Vector, axis: Vector, angle: F64) -> Vector {
  Quat.from_rotation_vector(axis * angle).rotate(vector)
}

pub fn craft_position(orbit: Orbit, seconds: F64) -> Vector {
  distance = radius_km + orbit.altitude
  speed = (398_600.4418 / distance).sqrt()
  in_plane = turned(x_axis * distance, z_axis, orbit.phase + speed * seconds / distance)
  turned(turned(in_plane, x_axis, orbit.inclination), z_axis, orbit.node)
}

pub fn spot_position(orbit: Orbit, spot: Spot, seconds: F64) -> Vector {
  on_earth = turned(turned(x_axis * radius_km, y_axis, -spot.latitude), z_axis, spot.longitude)
  turned(on_earth, z_axis, orbit.greenwich + 7.292115e-5 * seconds)
}

// How far a subject is inside the view, in radians, or outside it if that's negative.
pub fn view_margin(orbit: Orbit, subject: Subject, seconds: F64) -> F64 {
  craft = craft_position(orbit, seconds)
  match subject {
    :direction(direction) => {
      nearest = craft + direction * max(-craft.dot(direction), 0.0)
      (nearest.length() - radius_km) / craft.length()
    }
    :ground(spot) => {
      place = spot_position(orbit, spot, seconds)
      (craft - place).dot(place).atan2((craft - place).cross(place).length()) - spot.min_elevation
    }
  }
}
