// A circular orbit round a turning, spherical Earth. Lengths are in kilometers, and angles in
// radians. Vectors are in the inertial frame.
import vectors { vec3 }
import ./geometry { Vector, z_axis }

pub const earth_radius = 6378.137
pub const earth_rate = 7.292115e-5
const earth_gm = 398_600.4418

// `node` is eastward from inertial x to the ascending node. At time 0, `phase` is along the orbit
// from there to the craft, and `greenwich` is eastward from inertial x to longitude 0.
pub data Orbit {
  altitude: F64,
  inclination: F64,
  node: F64 = 0.0,
  phase: F64 = 0.0,
  greenwich: F64 = 0.0,
}

// A place on the ground, which is in view while the craft is `min_elevation` above its horizon.
pub data Spot { latitude: F64, longitude: F64, min_elevation: F64 = 0.0 }

// What a picture is of. A direction is a unit vector.
pub type Subject = direction(Vector) | ground(Spot)

pub fn Orbit.radius(self) -> F64 { earth_radius + @altitude }

// In radians a second.
pub fn Orbit.rate(self) -> F64 { (earth_gm / @radius().powi(3)).sqrt() }

// Unit vectors from the Earth's center to the craft, and along its way.
pub data Heading { up: Vector, forward: Vector }

pub fn Orbit.heading(self, time: Duration) -> Heading {
  node = vec3(@node.cos(), @node.sin(), 0.0)
  apex = z_axis.cross(node) * @inclination.cos() + z_axis * @inclination.sin()
  angle = @phase + @rate() * time.float_seconds()
  (sine, cosine) = (angle.sin(), angle.cos())
  Heading { up: node * cosine + apex * sine, forward: apex * cosine - node * sine }
}

// Returns the unit vector from the Earth's center to the spot.
pub fn Orbit.zenith(self, spot: Spot, time: Duration) -> Vector {
  angle = @greenwich + spot.longitude + earth_rate * time.float_seconds()
  vec3(angle.cos(), angle.sin(), 0.0) * spot.latitude.cos() + z_axis * spot.latitude.sin()
}

// The unit vector from the craft to a spot, and how it's sweeping across the sky. `snap` is the
// most that its fourth derivative can ever be.
pub data Sightline { direction: Vector, velocity: Vector, snap: F64 }

// The kth derivative of x / |x| is at most k! / |x|^k. So by the chain rule, a sightline's fourth
// is at most 4! + 6 × 3! + 7 × 2! + 1 times the fourth power of its pace.
const snap_factor = 75.0

pub fn Orbit.sightline(self, spot: Spot, time: Duration) -> Sightline {
  (heading, place) = (@heading(time), @zenith(spot, time) * earth_radius)
  line = place - heading.up * @radius()
  change = z_axis.cross(place) * earth_rate - heading.forward * (@radius() * @rate())
  direction = line / line.length()
  Sightline {
    direction,
    velocity: (change - direction * direction.dot(change)) / line.length(),
    snap: snap_factor * @sightline_pace().powi(4),
  }
}

// No line to a spot turns faster than this, in radians a second. Nor is its kth derivative ever
// more than its length times the kth power of this.
pub fn Orbit.sightline_pace(self) -> F64 {
  (@radius() * @rate() + earth_radius * earth_rate) / @altitude + earth_rate
}

// Returns the angular velocity of a camera that follows the line, and doesn't roll.
pub fn Sightline.rate(self) -> Vector { @direction.cross(@velocity) }
