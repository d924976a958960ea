import server/scenarios
import ./commands { adrift_report, adrift_table, run_adrift, with_tool }
import ./exposure { Target, Verdict }
import ./flight { fly }
import ./geometry { x_axis, y_axis, z_axis }
import ./globe { view_margin }
import ./orbit { Spot }
import ./samples { GridPoint, Pass, equatorial, quiet_mission, radians, target_at, verdicts }

// This craft goes round as fast as the Earth does.
const synchronous = Orbit { altitude: 35_786.035_931_157, inclination: 0.0 }

fn origin(min_elevation: F64) -> Subject {
  :ground(Spot { latitude: 0.0, longitude: 0.0, min_elevation })
}

// The star sets when the craft has gone acos(6378.137 / 6878.137) round its orbit.
test "an exposure's first and last moments both count, to the microsecond" {
  (star, sets) = (Subject.direction(-y_axis), 346.63196s)
  expect visibility(equatorial, star, 0s, sets) == :in_view
  expect visibility(equatorial, star, 0s, sets + 1us) == :out_after(sets)
  expect visibility(equatorial, star, sets, 1h) == :out_after(sets)
  expect visibility(equatorial, star, sets + 1us, 1h) == :out_at_start

  // It's back in view when this one ends.
  expect visibility(equatorial, star, 0s, 5677s) == :out_after(sets)
}

test "a spot that needs the craft straight overhead is in view for just that moment" {
  expect visibility(equatorial, origin(radians(90)), 0s, 1s) == :out_after(0s)
  expect visibility(equatorial, origin(radians(90)), 1us, 1s) == :out_at_start
}

// The star is nearest to the Earth's limb half an orbit on, at 2838.489 s.
test "a star that's hidden for a few milliseconds is out of view, and one that just clears isn't" {
  for (above_limb, is_hidden) in [(-1e-12, true), (1e-12, false)] {
    angle = F64(6378.137 / 6878.137).asin() + above_limb
    found = visibility(equatorial, :direction(x_axis * angle.cos() + z_axis * angle.sin()), 0s, 2h)
    expect if is_hidden {
      found is :out_after(time) and 2838.48s < time < 2838.489s
    } else {
      found is :in_view
    }
  }
}

test "the longest exposure is judged quickly, even if it's near the edge of view throughout" {
  longest = 1_000_000_000s
  expect visibility(synchronous, origin(pi / 2.0 - 1e-7), 0s, longest) == :in_view
  expect visibility(synchronous, :direction(z_axis), longest, longest * 2) == :in_view

  aside = Spot { latitude: 1.0, longitude: 0.5 }
  min_elevation = view_margin(synchronous, :ground(aside), 0.0) - 1e-7
  expect visibility(synchronous, :ground(Spot { ..aside, min_elevation }), 0s, longest) == :in_view
}

type Elevation = Int where 0 <= it <= 90
type Minutes = Int where 1 <= it <= 3000

// The model's own rounding is well under this, in radians.
const slack = 1e-10

fn Pass.subject(self, star: GridPoint?, min_elevation: F64) -> Subject {
  if star?.vector().normalize() is some(direction) { return :direction(direction) }
  :ground(Spot { ..@spot(), min_elevation })
}

test "a subject is in view in the separate model until the time that's found, and no longer" (
  pass: Pass,
  star: GridPoint?,
  elevation: Elevation,
  start_s: u8,
  length: Minutes,
) {
  (flown, subject) = (pass.orbit(), pass.subject(star, radians(elevation)))
  start = 1s * Int(start_s)
  var seen_until = start + 1m * length
  match visibility(flown, subject, start, seen_until) {
    :in_view => {}
    :out_at_start => {
      expect view_margin(flown, subject, start.float_seconds()) < slack
      return
    }
    :out_after(time) => {
      expect start <= time < seen_until
      expect view_margin(flown, subject, (time + 1us).float_seconds()) < slack
      seen_until = time
    }
  }

  for tick in 0..=500 {
    time = start + (seen_until - start) * tick / 500
    expect view_margin(flown, subject, time.float_seconds()) > -slack
  }
}

test "no separation bends by more than the search allows for" (
  pass: Pass,
  star: GridPoint?,
  time: Minutes,
) {
  (flown, subject) = (pass.orbit(), pass.subject(star, 0.0))
  [before, now, after] = [-10s, 0s, 10s].map(
    offset => haversine(separation(flown, subject, 1m * time + offset))
  ) else panic("there are three")
  expect (before + after - 2.0 * now).abs() <= most_bend(flown, subject) * 100.0 + 1e-13
}

// The craft starts on x, and a star along -y sets at 346.63196 s.
test "being out of view is the verdict, even if the pointing, the roll or the flight failed first" {
  var mission = quiet_mission([
    Target { ..target_at(0s, 400s, -y_axis), tolerance: math.pi, max_roll: 1e-3 },
    target_at(0s, 400s, -y_axis),
    target_at(346.6315s, 400s, -y_axis),
    target_at(346.632s, 400s, -y_axis),
  ])
  mission.orbit = equatorial
  mission.initial_rate = z_axis * each(0.01, 300.0)
  mission.max_step = each(70ms, 1h)
  flight = fly(mission, each(none, 0))
  expect (flight.stopped_at is not none) == (mission.initial_rate.z > 200.0)
  sets = Verdict.left_view(346.631s)
  expect verdicts(flight) == [sets, sets, sets, :hidden]
}

test "a spot is in view only while the craft is high enough above its horizon" with scenarios {
  with_tool(() => {
    members = """
      "camera_axis": [-1, 0, 0],
      "control": \{"max_step_s": 0.02},
      "orbit": \{"altitude_km": 500, "inclination_deg": 0},
      "targets": [
        \{"name": "High", "start_s": 0, "exposure_s": 100, "ground": \{"latitude_deg": 0, "longitude_deg": 0, "min_elevation_deg": 50}, "tolerance_deg": 180},
        \{"name": "Low", "start_s": 0, "exposure_s": 100, "ground": \{"latitude_deg": 0, "longitude_deg": 0, "min_elevation_deg": 20}, "tolerance_deg": 180},
        \{"name": "Horizon", "start_s": 300, "exposure_s": 100, "ground": \{"latitude_deg": 0, "longitude_deg": 0}, "tolerance_deg": 180},
        \{"name": "Rising", "start_s": 0, "exposure_s": 100, "ground": \{"latitude_deg": 0, "longitude_deg": 24}, "tolerance_deg": 180}
      ]
      """
    expect run_adrift(members) == adrift_table(1, [
      "Target   Start s  End s  Tolerance °  Worst error °  Verdict",
      "High           0    100     180.0000        57.2875  missed: went out of view at 57.595 s",
      "Low            0    100     180.0000        57.2875  captured",
      "Horizon      300    400     180.0000        93.3252  missed: went out of view at 371.08 s",
      "Rising         0    100     180.0000        67.9377  missed: out of view at the start",
    ])
  })
}

test "a star that sets is missed for that, even if the camera was never on it" with scenarios {
  with_tool(() => {
    members = """
      "camera_axis": [0, -1, 0],
      "orbit": \{"altitude_km": 500, "inclination_deg": 0},
      "targets": [
        \{"name": "Before", "start_s": 0, "exposure_s": 300, "direction": [0, -1, 0], "tolerance_deg": 0.1},
        \{"name": "Setting", "start_s": 300, "exposure_s": 100, "direction": [0, -1, 0], "tolerance_deg": 0.1},
        \{"name": "Unaimed", "start_s": 300, "exposure_s": 100, "direction": [0, -1, 0.1], "tolerance_deg": 0.1},
        \{"name": "Pole", "start_s": 300, "exposure_s": 100, "direction": [0, 0, 1], "tolerance_deg": 0.1}
      ]
      """
    expect run_adrift(members) == adrift_table(1, [
      "Target   Start s  End s  Tolerance °  Worst error °  Verdict",
      "Before         0    300       0.1000         0.0000  captured",
      "Setting      300    400       0.1000         0.0000  missed: went out of view at 346.631 s",
      "Unaimed      300    400       0.1000         5.7106  missed: went out of view at 348.451 s",
      "Pole         300    400       0.1000        90.0000  missed: off target at the start",
    ])
  })
}

test "a star that's hidden only in the middle of a step is missed" with scenarios {
  with_tool(() => {
    members = """
      "camera_axis": [-1, 0, 2.477],
      "control": \{"bandwidth_rad_s": 0.001, "max_step_s": 100},
      "orbit": \{"altitude_km": 500, "inclination_deg": 0, "phase_deg": -2},
      "targets": [
        \{"name": "Grazed", "start_s": 0, "exposure_s": 100, "direction": [-1, 0, 2.477], "tolerance_deg": 0.1},
        \{"name": "Clear", "start_s": 0, "exposure_s": 100, "direction": [-1, 0, 2.478], "tolerance_deg": 0.1}
      ]
      """
    expect run_adrift(members) == adrift_report(1, [
      "Grazed        0    100       0.1000         0.0000  missed: went out of view at 16.272 s",
      "Clear         0    100       0.1000         0.0080  captured",
    ])
  })
}
