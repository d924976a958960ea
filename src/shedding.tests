import vectors { vec3 }
import extra/space { Quat }
import server/scenarios { CommandResult, run_command }
import ./commands { adrift_report, refusal, run_sphere, with_tool }
import ./craft { Craft, steer }
import ./environment { FieldSample }
import ./flight { fly }
import ./geometry { z_axis }
import ./resting { Resting }
import ./samples {
  GridPoint, is_near, quiet_mission, sphere_with_coils, target_at, three_wheels, verdicts,
}

test "the coils slow the wheels between targets, and not during one" {
  var mission = quiet_mission([target_at(100s, 101s, z_axis)])
  mission.wheels[0].initial_momentum = 0.1
  mission.coils.max_dipole = vec3(50.0, 50.0, 50.0)
  waiting = fly(mission, none)
  expect waiting.final_stored.is_near(0.1 * F64(-1.0).exp(), 1e-4)
  expect waiting.exposures[0].worst_error < 1e-9

  mission.targets = [target_at(0s, 50s, z_axis), target_at(50s, 101s, z_axis)]
  expect fly(mission, none).final_stored.is_near(0.1, 1e-12)
}

test "the coils push against the field as it is now, whichever way the craft faces" (
  turned: GridPoint,
) {
  var mission = quiet_mission([])
  mission.initial_attitude = Quat.from_rotation_vector(turned.vector())
  mission.wheels[0].initial_momentum = 0.01
  mission.coils.max_dipole = vec3(100.0, 100.0, 100.0)

  // The field swings from y to z in the first step.
  mission.environment.field.samples += [100ms, 1h].map(time => FieldSample {
    time,
    tesla: z_axis * 3e-5,
  })

  var craft = Craft.new(mission, none)
  ahead = craft.view().direction
  steer(edit craft, ahead, until: 100ms)
  before = craft.motion.momentum
  steer(edit craft, ahead, until: 100.1s)

  // In one time constant, the part across the field falls by a factor of e.
  expected = vec3(before.x, before.y, 0.0) * F64(-1.0).exp() + z_axis * before.z
  expect is_near(craft.motion.momentum, expected, 1e-5)
}

// Returns the dipole of the coils' own choice, with nothing held back.
fn free_dipole(craft: Craft) -> Vector {
  craft.mission.coils.dipole(craft.moment().momentum(), craft.moment().field(craft.mission))
}

// In the body frame.
fn free_torque(craft: Craft) -> Vector {
  free_dipole(craft).cross(craft.moment().field(craft.mission))
}

// Wheels don't stand in for one another if they lean by under 0.002, so that much can get through.
test "the coils never start a craft at rest turning, whatever its wheels, and add no momentum" (
  resting: Resting,
) {
  var craft = Craft.new(resting.mission(1s), none)
  (momentum, inertia) = (craft.motion.momentum.length(), craft.mission.inertia)
  kick = free_torque(craft).length() * 0.1 / inertia.least
  steer(edit craft, craft.view().direction, until: 100ms)
  expect craft.rate().length() <= kick * 0.002 + 1e-13
  expect craft.motion.momentum.length() <= momentum + kick * inertia.least * 1e-3 + 1e-15
}

test "the coils hold nothing back if the wheels can take their torque" (resting: Resting) {
  var craft = Craft.new(Resting { ..resting, later_field: none }.mission(1s), none)
  (torque, dipole) = (free_torque(craft), free_dipole(craft))
  rounding = 1e-13 * torque.length()
  if craft.wheel_set.span.dead_axes.any(dead => dead.dot(torque).abs() > rounding) { return }
  if craft.wheel_set.shortfall(torque, 0.1).length() > rounding { return }
  steer(edit craft, craft.view().direction, until: 100ms)
  expect is_near(craft.dipole, dipole, 1e-6 * dipole.length() + 1e-9)
}

// The field is oblique, so the coils can't slow the roll without turning the craft some other way.
test "the coils hold nothing back from a roll that the wheels are missing, full or too weak for" {
  var mission = Mission { ..quiet_mission([]), wheels: three_wheels(), initial_rate: z_axis * 0.03 }
  mission.coils.max_dipole = vec3(50.0, 50.0, 50.0)
  mission.environment.field.samples[0].tesla = vec3(1e-5, 2e-5, 2e-5)
  mission.wheels[0].initial_momentum = 0.2
  match each(0..3) {
    0 => mission.wheels.truncate(each(0, 1, 2))
    1 => mission.wheels[2].initial_momentum = 0.2
    else => for edit wheel in mission.wheels { wheel.max_torque = 1e-6 }
  }

  var craft = Craft.new(mission, none)
  dipole = free_dipole(craft)
  steer(edit craft, z_axis, until: 100ms)
  expect craft.dipole == dipole and dipole != zero
}

// X can take 0.04 N·m·s more. The torque is across the field, so Y and Z then shed 0.04 × 30 / 22.
test "the coils stop shedding when a wheel is full, and the picture is captured" {
  var mission = sphere_with_coils(stored: 0.36)
  mission.environment.field.samples = [FieldSample { time: 0s, tesla: vec3(3e-5, 1.1e-5, 1.1e-5) }]
  flight = fly(mission, none)
  expect verdicts(flight) == [:captured]
  shed = 0.36 - 0.04 * 30.0 / 22.0
  expect flight.final_stored.is_near(vec3(0.4, shed, shed).length(), 1e-9)
}

test "a picture survives the coils in the example day's field" {
  flight = fly(sphere_with_coils(stored: 0.04), each(none, 0, 1, 2))
  expect verdicts(flight) == [:captured] and flight.final_stored < 0.055
}

const full_wheels_file: Str = embed "../test/full_wheels.json"
const full_wheels_report: Str = embed "../test/full_wheels_report.txt"

test "the coils shed nothing if all that they could shed would overfill a wheel" with scenarios {
  with_tool(() => {
    expect run_command("-", input: full_wheels_file) == CommandResult { stdout: full_wheels_report }
  })
}

const dead_axis_file: Str = embed "../test/dead_axis.json"
const dead_axis_report: Str = embed "../test/dead_axis_report.txt"

test "the coils shed just what they can without turning the craft about a dead axis"
    with scenarios {
  with_tool(() => {
    expect run_command("-", input: dead_axis_file) == CommandResult { stdout: dead_axis_report }
  })
}

test "the coils slow a roll that no wheel can" with scenarios {
  with_tool(() => {
    members = """
      "wheels": [],
      "coils": \{"max_dipole_am2": [50, 50, 50], "unload_time_s": 100},
      "initial_rate_deg_s": [0, 0, 2],
      "targets": [
        \{"name": "Star", "start_s": 600, "exposure_s": 10, "direction": [0, 0, 1], "tolerance_deg": 0.1, "max_roll_deg_s": 0.5}
      ]
      """
    expect run_sphere(members)
      == adrift_report(1, ["Star        600    610       0.1000         0.0000  captured"])
  })
}

const repeating_field_file: Str = embed "../test/repeating_field.json"
const repeating_field_report: Str = embed "../test/repeating_field_report.txt"

test "the coils go on shedding in a field table that repeats" with scenarios {
  with_tool(() => {
    expect run_command("-", input: repeating_field_file)
      == CommandResult { stdout: repeating_field_report }
  })
}

test "a field table that ends before the day does is refused" with scenarios {
  with_tool(() => {
    expect run_command("-", input: repeating_field_file.replace(`"repeats": true, `, ""))
      == refusal("field.samples must repeat, or reach the end of the last exposure at 310s")
  })
}
