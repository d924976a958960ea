import vectors { vec3 }
import extra/space { Quat }
import server/scenarios { CommandResult, run_command }
import ./coils { Coils }
import ./commands { with_tool }
import ./craft { Craft, steer }
import ./environment { Field, FieldSample }
import ./flight { fly, fly_watched }
import ./geometry { x_axis, y_axis, z_axis }
import ./samples {
  AnyAxis, GridPoint, SampleWheel, Shape, quiet_mission, sphere_with_coils, target_at, three_wheels,
  verdicts, wheel_on,
}
import ./wheel { WheelDesign }

// A craft that's at rest on target with no disturbance, while its coils shed momentum.
//
// A field that changes does so in half an hour, as fast as in a low orbit. Weak wheels have less
// torque than the coils.
pub data Resting {
  shape: Shape,
  camera: GridPoint,
  facing: GridPoint,
  wheels: [SampleWheel<AnyAxis>?; 4],
  has_weak_wheels: Bool,
  coils: GridPoint,
  field: GridPoint,
  later_field: GridPoint?,
}

pub fn Resting.mission(self, length: Duration) -> Mission {
  var mission = Mission { ..quiet_mission([]), inertia: @shape.inertia() }
  mission.camera = @camera.vector().normalize() else z_axis
  mission.initial_attitude = Quat.from_rotation_vector(@facing.vector())
  mission.targets = [
    target_at(length, length + 1s, mission.initial_attitude.rotate(mission.camera)),
  ]

  // The wheels are sized to suit the craft.
  size = mission.inertia.least
  mission.wheels = @wheels.filter_map(wheel => {
    design = try wheel?.design()
    WheelDesign {
      ..design,
      max_torque: size * if @has_weak_wheels { 2e-5 } else { 0.01 },
      max_momentum: size * design.max_momentum,
      initial_momentum: size * design.initial_momentum,
    }
  })

  mission.coils = Coils {
    max_dipole: (vec3(3.0, 3.0, 3.0) - @coils.vector().abs()) * (size * 3.0),
    unload_time: 100s,
  }

  mission.environment.field = Field {
    samples: [
      FieldSample { time: 0s, tesla: @field.vector() * 1e-5 },
      FieldSample { time: 30m, tesla: (@later_field else @field).vector() * 1e-5 },
    ],
    repeats: false,
  }

  mission
}

test "with no disturbance, no wheels or coils push a craft at rest off its direction" (
  resting: Resting,
) {
  mission = resting.mission(10m)
  flight = fly_watched(mission, none, (craft, _) => {
    expect craft.view().error(mission.direction_to(mission.targets[0].subject, 0s)).to_degrees()
      < 0.001
  })

  expect verdicts(flight) == [:captured]
}

test "two wheels don't push an oblique camera off its target as the coils slow them" {
  var mission = sphere_with_coils(stored: 0.36)
  mission.camera = vec3(2.0, 2.0, 1.0) / 3.0
  mission.targets = [target_at(600s, 610s, mission.camera)]
  expect verdicts(fly(mission, each(0, 1, 2))) == [:captured]
}

// With this slender a body, the wheel's torque turns it about quite another axis.
test "one wheel doesn't push a rod off its target, though it stores nothing" {
  var mission = quiet_mission([])
  mission.inertia =
    Shape { spreads: [:sliver, :sliver], turned: GridPoint { x: 0, y: 1, z: 3 } }.inertia()
  mission.camera = vec3(1.0, 2.0, 0.0).normalize_or_zero()
  mission.initial_attitude = Quat.from_rotation_vector(y_axis * 3.0)
  mission.wheels = [wheel_on("Y", y_axis)]
  mission.targets = [target_at(600s, 610s, mission.initial_attitude.rotate(mission.camera))]
  expect fly(mission, none).exposures[0].worst_error < 1e-9
}

// The two wheels are a tenth of a degree from parallel, so y counts as dead. But they store
// 0.0004 N·m·s about it, which would pass to the craft if they were slowed.
test "a craft at rest stays on target when nearly parallel wheels spin against each other" {
  var mission = quiet_mission([target_at(0s, 300s, z_axis)])
  mission.wheels = [
    WheelDesign { ..wheel_on("X", x_axis), initial_momentum: 0.19 },
    WheelDesign { ..wheel_on("Spare", vec3(1.0, 0.002, 0.0)), initial_momentum: -0.19 },
    wheel_on("Z", z_axis),
  ]
  expect verdicts(fly(mission, none)) == [:captured]
}

test "a craft that's been left at rest still turns to its next target" {
  var mission = Mission { ..quiet_mission([]), wheels: three_wheels() }
  mission.wheels[1].initial_momentum = 0.05
  var craft = Craft.new(mission, 0)
  steer(edit craft, z_axis, until: 1s)
  expect craft.rest == :left_alone(z_axis)
  next = vec3(each(1e-5, 1.0), 0.0, 1.0).normalize_or_zero()
  steer(edit craft, next, until: 200s)
  expect craft.view().error(next) < 1e-7
}

const oblique_file: Str = embed "../test/oblique.json"
const oblique_report: Str = embed "../test/oblique_report.txt"

test "an oblique camera stays on target as the coils slow the wheels" with scenarios {
  with_tool(() => {
    expect run_command("-", input: oblique_file) == CommandResult { stdout: oblique_report }
  })
}
