import math
import vectors { vec3 }
import extra/space { Quat }
import ./environment { Disturbance }
import ./geometry { x_axis, y_axis, z_axis }
import ./samples { FailedWheel, GridPoint, is_near, quiet_mission, three_wheels }

pub fn steer(edit craft: Craft, aim: Vector, until: Duration) {
  while craft.time < until {
    step = craft.longest_step() else panic("it's slow")
    craft.advance(min(craft.time + step, until), :direction(aim), may_use_coils: true)
  }
}

test "the camera settles on any target, with any one wheel failed, and keeps its momentum" (
  aim: GridPoint,
  stored: GridPoint,
  failed: FailedWheel?,
) {
  direction = aim.vector().normalize() else return
  var mission = quiet_mission([])
  for index, level in [stored.x, stored.y, stored.z] {
    mission.wheels[index].initial_momentum = F64(level) * 0.01
  }

  var craft = Craft.new(mission, failed)
  momentum = craft.motion.momentum
  steer(edit craft, direction, until: 200s)
  expect craft.view().error(direction) < 1e-6
  expect is_near(craft.motion.attitude.rotate(craft.wheel_set.stored()), momentum, 1e-6)
}

test "the craft starts at the mission's rate, with no momentum from a failed wheel" (
  rate: GridPoint,
  failed: FailedWheel?,
) {
  var mission = quiet_mission([])
  mission.initial_rate = rate.vector() * 0.01
  var momentum = mission.inertia.matrix.apply(mission.initial_rate)
  for index, edit wheel in mission.wheels {
    wheel.initial_momentum = 0.1
    if failed != index { momentum += wheel.axis * 0.1 }
  }

  craft = Craft.new(mission, failed)
  expect is_near(craft.rate(), mission.initial_rate, 1e-15)
  expect is_near(craft.motion.momentum, momentum, 1e-15)
}

test "it's the camera that's turned and measured, wherever it's mounted" (
  camera: GridPoint,
  aim: GridPoint,
  turned: GridPoint,
) {
  direction = aim.vector().normalize() else return
  var mission = quiet_mission([])
  mission.camera = camera.vector().normalize() else return
  mission.initial_attitude = Quat.from_rotation_vector(turned.vector())
  var craft = Craft.new(mission, none)
  expect is_near(craft.view().direction, mission.initial_attitude.rotate(mission.camera), 1e-12)
  steer(edit craft, direction, until: 200s)
  expect is_near(craft.motion.to_body(direction), mission.camera, 1e-6)
  expect craft.view().error(direction) < 1e-6
}

test "roll about the camera doesn't sweep it across the sky" {
  var mission = quiet_mission([])
  mission.camera = x_axis
  mission.initial_rate = x_axis * 0.5 + y_axis * 0.03 + z_axis * 0.04
  mission.initial_attitude = Quat.from_rotation_vector(x_axis * (math.pi / 2.0))
  expect is_near(Craft.new(mission, none).view().velocity, vec3(0.0, 0.03, 0.04), 1e-12)
}

type Level = Int where -8 <= it <= 8

// The turn is about y, and momentum on z has to be swung round to x by the wheels as it goes. Each
// command is held for a step, so the camera strays in proportion to the step: 1.5e-4 rad at 0.1 s.
test "the camera takes the shortest way and doesn't overshoot, whatever the wheels store" (
  level: Level,
) {
  var mission = quiet_mission([])
  mission.wheels = three_wheels()
  for edit wheel in mission.wheels { wheel.max_momentum = 1.0 }
  mission.wheels[2].initial_momentum = F64(level) * 0.1
  var craft = Craft.new(mission, none)
  while craft.time < 600s {
    steer(edit craft, x_axis, until: craft.time + 1s)
    camera = craft.view().direction
    expect camera.y.abs() < 2e-4 and camera.z > -1e-4
  }

  expect craft.view().error(x_axis) < 1e-6
}

test "a turn is planned for the wheels that work" {
  mission = quiet_mission([])
  expect Craft.new(mission, 3).controller.authority.envelope.multiple(x_axis).is_near(0.01, 1e-12)
}

test "a steady torque holds the camera off by the torque over the stiffness" {
  var mission = quiet_mission([])
  mission.environment.disturbances = [Disturbance { torque: x_axis * 1e-4, frame: :body }]
  var craft = Craft.new(mission, none)
  steer(edit craft, z_axis, until: 100s)
  expect craft.view().error(z_axis).is_near(1e-4 / (2.0 * 0.5 * 0.5), 1e-9)
  expect is_near(craft.wheel_set.stored(), x_axis * 0.01, 1e-9)
}
