import math { pi }
import ./geometry { x_axis, y_axis, z_axis, zero }
import ./samples { is_near, small_file }

fn with_extra(members: Str) -> Text { small_file.replace(`"coils"`, members + `, "coils"`) }

test "a file is converted to SI units and unit vectors" {
  mission = read_mission(small_file)
  expect mission.wheels[0]
    == WheelDesign { name: "X", axis: x_axis, max_torque: 0.01, max_momentum: 0.2 }
  expect mission.coils == Coils { max_dipole: vec3(1.0, 2.0, 3.0), unload_time: 300s }
  expect is_near(mission.environment.field.at(0s), y_axis * 3e-5, 1e-18)
  expect mission.targets[1] == Target {
    name: "Abeam",
    start: 100s,
    end: 110.5s,
    subject: :direction(x_axis),
    tolerance: F64(0.5).to_radians(),
  }

  expect mission.camera == z_axis and mission.initial_rate == zero and mission.max_step == 100ms
}

test "the optional members are read" {
  mission = read_mission(
    with_extra(
      `"camera_axis": [0, 5, 0], "initial_rate_deg_s": [180, 0, 0], `
        + `"initial_attitude": {"w": 1, "x": 0, "y": 0, "z": 1}, `
        + `"control": {"bandwidth_rad_s": 2, "max_slew_deg_s": 90, "max_step_s": 0.5}, `
        + `"disturbances": [{"torque_nm": [1, 0, 0], "frame": "body", "period_s": 60, "phase_deg": 90}]`
    )
  )
  expect mission.camera == y_axis and mission.initial_rate == x_axis * pi
  expect is_near(mission.initial_attitude.rotate(x_axis), y_axis, 1e-15)
  expect mission.tuning == Tuning { bandwidth: 2.0, max_slew_rate: pi / 2.0 }
  expect mission.max_step == 500ms
  expect mission.environment.disturbances
    == [Disturbance { torque: x_axis, frame: :body, wave: Wave { period: 60s, phase: pi / 2.0 } }]
}

test "a wheel's momentum, a table that repeats and the coils' time are read" {
  mission = read_mission(
    small_file
      .replace(`"name": "Y"`, `"name": "Y", "initial_momentum_nms": -0.1`)
      .replace(`"samples"`, `"repeats": true, "samples"`)
      .replace(`"time_s": 110.5`, `"time_s": 10`)
      .replace("[1, 2, 3]", `[1, 2, 3], "unload_time_s": 40`)
  )
  expect mission.wheels.map(wheel => wheel.initial_momentum) == [0.0, -0.1, 0.0]
  expect is_near(mission.environment.field.at(105s), vec3(0.0, 3e-5, 5e-7), 1e-18)
  expect mission.coils.unload_time == 40s
}

test "what's left out has the default that README.md gives" {
  mission = read_mission(
    with_extra(`"disturbances": [{"torque_nm": [1, 0, 0], "frame": "inertial", "period_s": 60}]`)
  )
  expect mission.tuning == Tuning { bandwidth: 0.5, max_slew_rate: none }
  expect mission.initial_attitude == Quat.identity() and not mission.environment.field.repeats
  expect mission.environment.disturbances
    == [Disturbance { torque: x_axis, frame: :inertial, wave: Wave { period: 60s, phase: 0.0 } }]
}

test "a direction or an attitude has length 1, however tiny its figures" {
  size = each("1", "1e-100", "1e-160", "3e-162")
  mission = read_mission(
    with_extra(
      `"camera_axis": [S, S, 0], "initial_attitude": {"w": S, "x": S, "y": 0, "z": 0}`.replace(
        "S",
        size,
      )
    )
  )
  expect is_near(mission.camera, (x_axis + y_axis) / F64(2.0).sqrt(), 1e-15)
  expect is_near(mission.initial_attitude.rotate(y_axis), z_axis, 1e-15)
}

fn complaint(source: Str) -> Text {
  _ = read_mission(source) catch e { return "{e.place} {e.reason}" }
  "none"
}

fn after_replacing(right: Str, wrong: Str) -> Text { complaint(small_file.replace(right, wrong)) }

test "a mistake is refused, with its place" {
  expect after_replacing("[2, 0, 0], \"max", "[0, 0, 0], \"max") == "wheels[0].axis can't be zero"
  expect after_replacing("0.02", "0") == "wheels[1].max_torque_nm must be from 1e-9 to 1e9"
  expect after_replacing(`"Y"`, `"X"`) == "wheels[1].name is already taken"
  expect after_replacing(`"Y"`, `"Y", "initial_momentum_nms": -0.11`)
    == "wheels[1] has an initial momentum beyond its limit"
  expect after_replacing(`"Y"`, `"Y", "initial_momentum_nms": 0.11`)
    == "wheels[1] has an initial momentum beyond its limit"
  expect after_replacing("Abeam", " ")
    == "targets[1].name can't be blank or hold control characters"
  expect after_replacing("Abeam", "Ahead") == "targets[1].name is already taken"
  expect after_replacing("Abeam", `A\nB`)
    == "targets[1].name can't be blank or hold control characters"
  expect after_replacing(`"start_s": 100`, `"start_s": -1`)
    == "targets[1].start_s must be from 0 to 1e9"
  expect after_replacing(`"exposure_s": 5`, `"exposure_s": 0`)
    == "targets[0].exposure_s must be at least a microsecond"
  expect after_replacing("[0, 2.5, 0]", "[1, 2.5, 0]") == "inertia_kg_m2 must be symmetric"
  expect after_replacing(`"time_s": 0`, `"time_s": 1`) == "field.samples must begin at time 0"
  expect after_replacing("110.5", "0") == "field.samples[1].time_s must be after the one before"
  expect after_replacing("110.5", "110")
    == "field.samples must repeat, or reach the end of the last exposure at 110.5s"
  expect after_replacing(`"start_s": 0`, `"start_s": 200`)
    == "field.samples must repeat, or reach the end of the last exposure at {205s}"
  expect complaint(small_file.lines().filter(line => not line.contains("time_s")).join("\n"))
    == "field.samples must begin at time 0"
  expect complaint(with_extra(`"initial_attitude": {"w": 0, "x": 0, "y": 0, "z": 0}`))
    == "initial_attitude can't be zero"
  expect complaint(
    with_extra(`"disturbances": [{"torque_nm": [1, 0, 0], "frame": "body", "phase_deg": 9}]`)
  ) == "disturbances[0] has a phase but no period"
  expect complaint(with_extra(`"disturbance": []`)).starts_with("disturbance ")
  expect complaint(small_file.cut_text(`"targets"`).0 + `"targets": []}`)
    == "targets can't be empty"
}

// Puts each value in place of the # in `source`, and expects the first to be read and not the
// second.
fn expect_limit(source: Str, last_allowed: Str, first_refused: Str, message: Str) {
  expect complaint(source.replace("#", last_allowed)) == "none"
  expect complaint(source.replace("#", first_refused)) == message
}

test "each limit in NOTES.md is where it's said to be" {
  expect_limit(
    with_extra(`"control": {"bandwidth_rad_s": #}`),
    "100",
    "100.001",
    "control.bandwidth_rad_s must be from 1e-9 to 100",
  )
  expect_limit(
    with_extra(`"control": {"max_step_s": #}`),
    "0.001",
    "0.000999",
    "control.max_step_s must be at least 0.001",
  )
  expect_limit(
    with_extra(`"disturbances": [{"torque_nm": [1, 0, 0], "frame": "body", "period_s": #}]`),
    "0.04",
    "0.039999",
    "disturbances[0].period_s must be at least 0.04",
  )
  expect_limit(
    small_file.replace("[1, 2, 3]", `[1, 2, 3], "unload_time_s": #`),
    "1",
    "0.999999",
    "coils.unload_time_s must be at least 1",
  )
  expect_limit(
    small_file.replace("0.02", "#"),
    "1e-9",
    "0.99e-9",
    "wheels[1].max_torque_nm must be from 1e-9 to 1e9",
  )
  for sign in ["", "-"] {
    expect_limit(
      small_file.replace("1000]", "{sign}#]"),
      "1e9",
      "1.001e9",
      "field.samples[1].nanotesla[2] must be from -1e9 to 1e9",
    )
  }
}

test "a tolerance and a coil's limit have to make sense" {
  tolerance = small_file.replace(`"tolerance_deg": 0.5`, `"tolerance_deg": #`)
  message = "targets[1].tolerance_deg must be above 0 and at most 180"
  expect_limit(tolerance, "1e-320", "0", message)
  expect_limit(tolerance, "180", "180.001", message)
  expect_limit(
    small_file.replace("[1, 2, 3]", "[#, 2, 3]"),
    "0",
    "-0.001",
    "coils.max_dipole_am2[0] must be from 0 to 1e9",
  )
}

test "a limit on roll is from 1e-9 to 1e9, and nothing else stands for having none" {
  limited = small_file.replace(`"name": "Abeam"`, `"name": "Abeam", "max_roll_deg_s": #`)
  expect read_mission(limited.replace("#", "180")).targets.map(target => target.max_roll)
    == [none, pi]

  message = "targets[1].max_roll_deg_s must be from 1e-9 to 1e9"
  expect_limit(limited, "1e-9", "0.99e-9", message)
  expect_limit(limited, "1e9", "1.001e9", message)
  for wrong in ["-1", "null", "1e999", `"Infinity"`, `"1"`, "[1]"] {
    expect complaint(limited.replace("#", wrong)).starts_with("targets[1].max_roll_deg_s ")
  }
}

test "give_up is true or false, and false if it's left out" {
  source = small_file.replace(`"name": "Abeam"`, `"name": "Abeam", "give_up": #`)
  for given in [true, false] {
    expect read_mission(source.replace("#", "{given}")).targets.map(target => target.may_give_up)
      == [false, given]
  }

  expect complaint(source.replace("#", "null")) == "targets[1].give_up is null"
  for wrong in ["0", "1", `"true"`, "[true]", `{}`] {
    expect complaint(source.replace("#", wrong)) == "targets[1].give_up must be true or false"
  }
}

// The second target is on the ground.
const ground_file: Text = with_extra(
  `"orbit": {"altitude_km": 500, "inclination_deg": 90, `
    + `"node_deg": 45, "phase_deg": -180, "greenwich_deg": 360}`
)
  .replace(
    `"direction": [3, 0, 0]`,
    `"ground": {"latitude_deg": -45, "longitude_deg": 180, "min_elevation_deg": 22.5}`,
  )

test "an orbit and a spot are read, in radians" {
  mission = read_mission(ground_file)
  expect mission.orbit == Orbit {
    altitude: 500.0,
    inclination: pi / 2.0,
    node: pi / 4.0,
    phase: -pi,
    greenwich: 2.0 * pi,
  }

  expect mission.targets[1].subject
    == :ground(Spot { latitude: -pi / 4.0, longitude: pi, min_elevation: pi / 8.0 })
}

test "each figure of an orbit or a spot has its range" {
  for (place, member, given, low, high) in [
    ("orbit", "altitude_km", "500", "100", "1e6"),
    ("orbit", "inclination_deg", "90", "0", "180"),
    ("orbit", "node_deg", "45", "-360", "360"),
    ("orbit", "phase_deg", "-180", "-360", "360"),
    ("orbit", "greenwich_deg", "360", "-360", "360"),
    ("targets[1].ground", "latitude_deg", "-45", "-90", "90"),
    ("targets[1].ground", "longitude_deg", "180", "-180", "180"),
    ("targets[1].ground", "min_elevation_deg", "22.5", "0", "90"),
  ] {
    source = ground_file.replace("\"{member}\": {given}", "\"{member}\": #")
    for (limit, beyond) in [(low, -0.001), (high, 0.001)] {
      refused = (limit.to_float() else panic("it's a number")) + beyond
      expect_limit(source, limit, "{refused}", "{place}.{member} must be from {low} to {high}")
    }
  }
}

test "a target needs a subject, and a null counts as left out" {
  expect after_replacing(`"direction": [3, 0, 0], `, each("", `"direction": null, `))
    == "targets[1] needs either direction or ground"
  with_nulls = with_extra(`"orbit": null`).replace(`"direction"`, `"ground": null, "direction"`)
  expect read_mission(with_nulls) == read_mission(small_file)
}

test "times are rounded down to microseconds" {
  target = read_mission(small_file.replace(`"start_s": 100`, `"start_s": 99.0000016`)).targets[1]
  expect target.start == 99s + 1us and target.end == 109.5s + 1us
}

test "a damaged file is read or refused, and never panics" (position: u16, new_byte: u8?) {
  var source = copy each(small_file, ground_file[..]).bytes
  index = Int(position) % source.size
  if new_byte is some(byte) { source[index] = byte } else { source.truncate(index) }
  _ = read_mission(source) catch Invalid(_) {}
}
