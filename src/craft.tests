import math
import vectors { vec3 }
import extra/space { Mat3, Quat }
import ./body { Inertia }
import ./environment { Disturbance }
import ./geometry { principal_axes, x_axis, y_axis, z_axis }
import ./samples { FailedWheel, GridPoint, Shape, is_near, quiet_mission, three_wheels, wheel_on }
import ./wheel { WheelDesign }

pub fn steer(edit craft: Craft, aim: Vector, until: Duration) {
  while craft.time < until {
    step = craft.longest_step() else panic("it's slow")
    craft.advance(min(craft.time + step, until), :direction(aim), may_use_coils: true)
  }
}

type QuarterTurns = Int where -1 <= it <= 2

test "the camera settles on any target, with any one wheel failed, and keeps its momentum" (
  aim: GridPoint,
  stored: GridPoint,
  failed: FailedWheel?,
) {
  direction = aim.vector().normalize() else return
  var mission = quiet_mission([])
  for index, level in [stored.x, stored.y, stored.z] {
    mission.wheels[index].initial_momentum = F64(level) * 0.01
  }

  var craft = Craft.new(mission, failed)
  momentum = craft.motion.momentum
  steer(edit craft, direction, until: 200s)
  expect craft.view().error(direction) < 1e-6
  expect is_near(craft.motion.attitude.rotate(craft.wheel_set.stored()), momentum, 1e-6)
}

// The body is a sphere, so a turn about one axis needs no torque about another. The wheels have
// room for the whole turn, since one that's full leaves the other to push the craft off its way.
test "with a dead axis, the camera reaches any target to which the wheels have a shortest way" (
  camera: GridPoint,
  first: GridPoint,
  second: GridPoint?,
  quarter_turns: QuarterTurns,
) {
  var mission = quiet_mission([])
  mission.inertia = Inertia.new(Mat3.from_scale(vec3(2.0, 2.0, 2.0)))
  mission.camera = camera.vector().normalize() else return
  axis = first.vector().cross(camera.vector()).normalize() else return
  mission.wheels = [wheel_on("A", axis)]
  if second is some(point) and point.vector() != zero {
    mission.wheels.push(wheel_on("B", point.vector()))
  }

  for edit wheel in mission.wheels { wheel.max_momentum = 1.0 }
  direction =
    Quat.from_rotation_vector(axis * (F64(quarter_turns) * math.pi / 2.0)).rotate(mission.camera)
  var craft = Craft.new(mission, none)

  // Wheels that are a few degrees apart are weak across their line, and a half turn may go that
  // way.
  are_close = mission.wheels is [a, b] and 1e-9 < a.axis.cross(b.axis).length() < 0.17
  steer(edit craft, direction, until: if are_close { 400s } else { 200s })
  expect craft.view().error(direction) < 1e-6
}

test "two wheels that are three degrees apart make a half turn, slowly" {
  var mission = quiet_mission([])
  mission.inertia = Inertia.new(Mat3.from_scale(vec3(2.0, 2.0, 2.0)))
  mission.camera = vec3(1.0, 3.0, -2.0) / F64(14.0).sqrt()
  mission.wheels = [wheel_on("A", vec3(11.0, 3.0, 10.0)), wheel_on("B", vec3(3.0, 1.0, 3.0))]
  for edit wheel in mission.wheels { wheel.max_momentum = 1.0 }
  var craft = Craft.new(mission, none)
  steer(edit craft, -mission.camera, until: 240s)
  expect craft.view().error(-mission.camera) < 1e-6
}

test "the craft starts at the mission's rate, with no momentum from a failed wheel" (
  rate: GridPoint,
  failed: FailedWheel?,
) {
  var mission = quiet_mission([])
  mission.initial_rate = rate.vector() * 0.01
  var momentum = mission.inertia.matrix.apply(mission.initial_rate)
  for index, edit wheel in mission.wheels {
    wheel.initial_momentum = 0.1
    if failed != index { momentum += wheel.axis * 0.1 }
  }

  craft = Craft.new(mission, failed)
  expect is_near(craft.rate(), mission.initial_rate, 1e-15)
  expect is_near(craft.motion.momentum, momentum, 1e-15)
}

test "it's the camera that's turned and measured, wherever it's mounted" (
  camera: GridPoint,
  aim: GridPoint,
  turned: GridPoint,
) {
  direction = aim.vector().normalize() else return
  var mission = quiet_mission([])
  mission.camera = camera.vector().normalize() else return
  mission.initial_attitude = Quat.from_rotation_vector(turned.vector())
  var craft = Craft.new(mission, none)
  expect is_near(craft.view().direction, mission.initial_attitude.rotate(mission.camera), 1e-12)
  steer(edit craft, direction, until: 200s)
  expect is_near(craft.motion.to_body(direction), mission.camera, 1e-6)
  expect craft.view().error(direction) < 1e-6
}

test "roll about the camera doesn't sweep it across the sky" {
  var mission = quiet_mission([])
  mission.camera = x_axis
  mission.initial_rate = x_axis * 0.5 + y_axis * 0.03 + z_axis * 0.04
  mission.initial_attitude = Quat.from_rotation_vector(x_axis * (math.pi / 2.0))
  expect is_near(Craft.new(mission, none).view().velocity, vec3(0.0, 0.03, 0.04), 1e-12)
}

table Pace | turns_a_second: F64 {
  slow     | 0.003
  easy     | 0.03
  fast     | 1.0
  wild     | 30.0
}

// A craft with no torque on it. It spins about `axis`, or near that if it's `nudged`. It may carry
// momentum in a wheel that's too weak to make any torque.
data FreeSpin {
  shape: Shape,
  facing: GridPoint,
  pace: Pace,
  axis: GridPoint,
  nudged: GridPoint?,
  stored: GridPoint?,
  takes_long_steps: Bool,
}

fn FreeSpin.mission(self) -> Mission {
  var mission = Mission { ..quiet_mission([]), inertia: @shape.inertia(), wheels: [] }
  mission.initial_attitude = Quat.from_rotation_vector(@facing.vector())
  axis = match @nudged {
    some(nudge) =>
      principal_axes(mission.inertia.matrix)[@axis.x.abs() % 3].axis + nudge.vector() * 1e-3
    none => @axis.vector()
  }

  mission.initial_rate = axis.normalize_or_zero() * (@pace.turns_a_second * math.tau)
  if @stored is some(stored) and stored.vector() != zero {
    momentum = 0.2 * mission.inertia.least
    mission.wheels = [
      WheelDesign {
        ..wheel_on("", stored.vector()),
        max_torque: 1e-12,
        max_momentum: 1.0,
        initial_momentum: momentum,
      },
    ]
  }

  if @takes_long_steps { (mission.max_step, mission.tuning.bandwidth) = (1h, 1e-3) }
  mission
}

fn Craft.energy(self) -> F64 { @rate().dot(@mission.inertia.matrix.apply(@rate())) / 2.0 }

// The momentum can't change, so it's the energy that sets a wobble's size. The torque that swings
// the momentum round in the body is what a radian more of wobble would cost.
test "with no torque, no wobble changes at a pace of a part in 1,000 a day" (spin: FreeSpin) {
  mission = spin.mission()
  var craft = Craft.new(mission, none), swing = 0.0
  (energy, scale) = (craft.energy(), craft.rate().length() * craft.motion.momentum.length())
  if scale == 0.0 { return }
  for _ in 0..1000 {
    step = craft.longest_step() else {
      expect spin.pace is :wild
      return
    }

    craft.advance(craft.time + step, :direction(z_axis), may_use_coils: false)
    swing = max(swing, craft.rate().cross(craft.moment().momentum()).length())
  }

  seconds = craft.time.float_seconds()
  fastest = craft.motion.fastest_spin(mission.inertia, craft.wheel_set.stored())
  wheels_work = 1e-12 * F64(mission.wheels.size) * fastest * seconds
  allowed = 1e-3 * (seconds / 86_400.0) * swing * (swing / scale)
  expect (craft.energy() - energy).abs() <= allowed + wheels_work + 1e-12 * energy
}

type Level = Int where -8 <= it <= 8

// The turn is about y, and momentum on z has to be swung round to x by the wheels as it goes. Each
// command is held for a step, so the camera strays in proportion to the step: 1.5e-4 rad at 0.1 s.
test "the camera takes the shortest way and doesn't overshoot, whatever the wheels store" (
  level: Level,
) {
  var mission = quiet_mission([])
  mission.wheels = three_wheels()
  for edit wheel in mission.wheels { wheel.max_momentum = 1.0 }
  mission.wheels[2].initial_momentum = F64(level) * 0.1
  var craft = Craft.new(mission, none)
  while craft.time < 600s {
    steer(edit craft, x_axis, until: craft.time + 1s)
    camera = craft.view().direction
    expect camera.y.abs() < 2e-4 and camera.z > -1e-4
  }

  expect craft.view().error(x_axis) < 1e-6
}

test "a turn is planned for the wheels that work" {
  mission = quiet_mission([])
  expect Craft.new(mission, 3).controller.authority.envelope.multiple(x_axis).is_near(0.01, 1e-12)
}

test "a steady torque holds the camera off by the torque over the stiffness" {
  var mission = quiet_mission([])
  mission.environment.disturbances = [Disturbance { torque: x_axis * 1e-4, frame: :body }]
  var craft = Craft.new(mission, none)
  steer(edit craft, z_axis, until: 100s)
  expect craft.view().error(z_axis).is_near(1e-4 / (2.0 * 0.5 * 0.5), 1e-9)
  expect is_near(craft.wheel_set.stored(), x_axis * 0.01, 1e-9)
}
