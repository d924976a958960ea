// The ways that wheels can be unable to stop a roll about z.
import vectors { vec3 }
import server/scenarios { CommandResult, run_command }
import ./commands { with_tool }
import ./craft { Craft, steer }
import ./environment { Disturbance }
import ./flight { fly }
import ./geometry { x_axis, y_axis, z_axis }
import ./mission { Mission }
import ./samples { Shape, Small, quiet_mission, three_wheel_day, verdicts, wheel_on }
import ./wheel { WheelDesign }

type Handicap = no_roll_wheel | full_roll_wheel | weak_roll_wheel | leaning_pair | one_leaning_wheel

// The wheels are strong and roomy, but for their handicap. The lone wheel has no say about y, so
// its craft gets an inertia with which a roll needs no torque.
fn rolling_craft(shape: Shape, handicap: Handicap, roll: F64) -> Mission {
  var mission = Mission { ..quiet_mission([]), initial_rate: z_axis * roll, max_step: 20ms }
  if handicap is not :one_leaning_wheel { mission.inertia = shape.inertia() }
  along_roll = mission.inertia.matrix.apply(z_axis).normalize_or_zero()
  axes: List<Vector> = match handicap {
    :no_roll_wheel => [x_axis, y_axis]
    :full_roll_wheel | :weak_roll_wheel => [x_axis, y_axis, z_axis]
    :leaning_pair => [along_roll.cross(x_axis), along_roll.cross(y_axis) + along_roll]
    :one_leaning_wheel => [x_axis + z_axis]
  }

  mission.wheels =
    axes.map(axis => WheelDesign { ..wheel_on("", axis), max_torque: 0.05, max_momentum: 0.1 })
  if handicap is :full_roll_wheel { mission.wheels[2].initial_momentum = F64(0.1).copysign(roll) }
  if handicap is :weak_roll_wheel { mission.wheels[2].max_torque = 1e-6 }
  mission
}

// What's left comes of holding each command for a step, and halves with it. For a rod, it's 0.001°.
test "a roll that the wheels can't stop doesn't spoil the pointing, whatever the inertia" (
  shape: Shape,
  handicap: Handicap,
  roll: Small,
  is_pushed: Bool,
) {
  var mission = rolling_craft(shape, handicap, F64(roll) * 0.005)
  if is_pushed and handicap is not :one_leaning_wheel {
    torque = vec3(2e-6, 0.0, 2e-6) * mission.inertia.least
    mission.environment.disturbances = [Disturbance { torque, frame: :body }]
  }

  var craft = Craft.new(mission, none)
  while craft.time < 60s {
    steer(edit craft, z_axis, until: craft.time + 1s)
    expect craft.view().error(z_axis).to_degrees() < 0.003
  }
}

// The dead axis lies across the camera, so a roll would take the target out of the wheels' reach.
test "two wheels that are 30° apart don't roll the craft to hurry a turn" {
  var mission = quiet_mission([])
  mission.inertia = Inertia.new(Mat3.from_scale(vec3(2.0, 2.0, 2.0)))
  mission.camera = vec3(-2.0, -2.0, 0.0).normalize_or_zero()
  mission.wheels = [wheel_on("A", vec3(2.0, -2.0, 4.0)), wheel_on("B", vec3(0.0, -2.0, 2.0))]
  for edit wheel in mission.wheels { wheel.max_momentum = 1.0 }
  direction = mission.wheels[0].axis.cross(mission.camera)
  var craft = Craft.new(mission, none)
  steer(edit craft, direction, until: 200s)
  expect craft.view().error(direction) < 1e-6
}

test "an hour under a torque about the camera is captured, even without the roll wheel" {
  var mission = three_wheel_day(0s, 1h, stored: 0.0)
  mission.targets[0].tolerance = F64(0.05).to_radians()
  mission.environment.disturbances = [Disturbance { torque: z_axis * 1e-5, frame: :body }]
  expect verdicts(fly(mission, each(none, 0, 1, 2))) == [:captured]
}

test "that hour is captured too if the roll wheel is too weak to stop the roll" {
  var mission = three_wheel_day(0s, 1h, stored: 0.0)
  mission.wheels[2].max_torque = 1e-6
  mission.environment.disturbances = [Disturbance { torque: z_axis * 1e-5, frame: :body }]
  expect fly(mission, none).exposures[0].worst_error.to_degrees() < 0.001
}

const no_roll_wheel_file: Str = embed "../test/no_roll_wheel.json"
const no_roll_wheel_report: Str = embed "../test/no_roll_wheel_report.txt"

test "a roll that no wheel can stop doesn't push the camera off" with scenarios {
  with_tool(() => {
    expect run_command("-", input: no_roll_wheel_file)
      == CommandResult { stdout: no_roll_wheel_report }
  })
}

const weak_roll_wheel_file: Str = embed "../test/weak_roll_wheel.json"
const weak_roll_wheel_report: Str = embed "../test/weak_roll_wheel_report.txt"

test "a roll wheel that's too weak doesn't push the camera off" with scenarios {
  with_tool(() => {
    expect run_command("-", input: weak_roll_wheel_file)
      == CommandResult { stdout: weak_roll_wheel_report }
  })
}
