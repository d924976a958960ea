import math { pi, tau }
import ./geometry { x_axis, y_axis }
import ./samples { Pass, equatorial, is_near }

expect (tau / equatorial.rate()).is_near(5676.978, 0.001)

test "the craft goes north from its ascending node, and east unless it's inclined past 90°" {
  heading = Orbit { altitude: 500.0, inclination: pi / 6.0, node: pi / 2.0 }.heading(0s)
  expect is_near(heading.up, y_axis, 1e-15)
  expect is_near(heading.forward, vec3(-F64(0.75).sqrt(), 0.0, 0.5), 1e-15)
  expect is_near(Orbit { ..equatorial, inclination: pi }.heading(0s).forward, -y_axis, 1e-15)
  expect is_near(Orbit { ..equatorial, phase: pi / 2.0 }.heading(1419.2445s).up, -x_axis, 1e-6)
}

test "the Earth turns a spot eastward, a quarter of the way round in a quarter of a sidereal day" {
  orbit = Orbit { ..equatorial, greenwich: pi / 6.0 }
  spot = Spot { latitude: pi / 3.0, longitude: pi / 3.0 }
  north = z_axis * F64(0.75).sqrt()
  expect is_near(orbit.zenith(spot, 0s), north + y_axis * 0.5, 1e-15)
  expect is_near(orbit.zenith(spot, 21541.025s), north - x_axis * 0.5, 1e-7)
}

// The craft flies at 7.6126 km/s, and the ground follows at 0.4651 km/s.
test "a spot that's straight below sweeps backward at its relative speed over the altitude" {
  line = equatorial.sightline(Spot { latitude: 0.0, longitude: 0.0 }, 0s)
  expect line.direction == -x_axis
  expect is_near(line.velocity, y_axis * (-7.1475 / 500.0), 1e-7)
  expect is_near(line.rate(), z_axis * (7.1475 / 500.0), 1e-7)
}

test "a sightline's velocity is its direction's slope, and its pace and snap are never exceeded" (
  pass: Pass,
) {
  (orbit, spot) = (pass.orbit(), pass.spot())
  pace = orbit.sightline_pace()
  step = Duration.from_float_seconds(0.002 / pace) else panic("it's under a minute")
  seconds = step.float_seconds()
  [a, b, c, d, e] = [-2, -1, 0, 1, 2].map(tick => orbit.sightline(spot, step * tick).direction)
    else panic("there are five")

  line = orbit.sightline(spot, 0s)
  expect is_near(line.velocity, (d - b) / (2.0 * seconds), pace * 1e-5)
  expect line.velocity.length() <= pace
  expect (a + e - (b + d) * 4.0 + c * 6.0).length() / seconds.powi(4) <= line.snap
}
