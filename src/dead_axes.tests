// Flying with a dead axis, and warning of it. Finding one is tested in span.tests.
import math
import vectors { vec3 }
import extra/space { Mat3, Quat }
import server/scenarios { CommandResult, run_command }
import ./body { Inertia }
import ./commands { with_tool }
import ./craft { Craft, steer }
import ./flight { fly }
import ./geometry { x_axis, y_axis, z_axis, zero }
import ./samples {
  GridPoint, quiet_mission, small_file, target_at, three_wheels, verdicts, wheel_on,
}

test "a craft with a dead axis says which, and is still flown" {
  var mission = quiet_mission([target_at(100s, 110s, x_axis)])
  mission.wheels = three_wheels()
  expect fly(mission, none).dead_axes.is_empty()
  expect fly(mission, 1).dead_axes == [y_axis] and verdicts(fly(mission, 1)) == [:late]
  expect fly(mission, 2).dead_axes == [z_axis] and verdicts(fly(mission, 2)) == [:captured]
}

test "a target that's straight behind is reached by either wheel that can turn the camera" {
  var mission = quiet_mission([target_at(200s, 210s, -z_axis)])
  mission.wheels = three_wheels()
  expect verdicts(fly(mission, each(0, 1))) == [:captured]
}

// The wheels are in one plane, but for a slip in a late decimal. The craft rolls about the dead
// axis, which the controller would like to stop.
test "a dead axis doesn't slow a turn when the wheels are only nearly in one plane" {
  var mission = quiet_mission([target_at(100s, 110s, (x_axis + z_axis) / F64(2.0).sqrt())])
  mission.initial_rate = z_axis * 0.0035
  mission.wheels = [
    wheel_on("A", x_axis),
    wheel_on("B", vec3(-0.5, 0.866, 0.0)),
    wheel_on("C", vec3(-0.5, -0.866, each(0.0, 0.002, 0.02))),
  ]
  flight = fly(mission, none)
  expect flight.dead_axes.size == 1 and verdicts(flight) == [:captured]
}

type QuarterTurns = Int where -1 <= it <= 2

// The body is a sphere, so a turn about one axis needs no torque about another. The wheels have
// room for the whole turn, since one that's full leaves the other to push the craft off its way.
test "with a dead axis, the camera reaches any target to which the wheels have a shortest way" (
  camera: GridPoint,
  first: GridPoint,
  second: GridPoint?,
  quarter_turns: QuarterTurns,
) {
  var mission = quiet_mission([])
  mission.inertia = Inertia.new(Mat3.from_scale(vec3(2.0, 2.0, 2.0)))
  mission.camera = camera.vector().normalize() else return
  axis = first.vector().cross(camera.vector()).normalize() else return
  mission.wheels = [wheel_on("A", axis)]
  if second is some(point) and point.vector() != zero {
    mission.wheels.push(wheel_on("B", point.vector()))
  }

  for edit wheel in mission.wheels { wheel.max_momentum = 1.0 }
  direction =
    Quat.from_rotation_vector(axis * (F64(quarter_turns) * math.pi / 2.0)).rotate(mission.camera)
  var craft = Craft.new(mission, none)

  // Wheels that are a few degrees apart are weak across their line, and a half turn may go that
  // way.
  are_close = mission.wheels is [a, b] and 1e-9 < a.axis.cross(b.axis).length() < 0.17
  steer(edit craft, direction, until: if are_close { 400s } else { 200s })
  expect craft.view().error(direction) < 1e-6
}

test "two wheels that are three degrees apart make a half turn, slowly" {
  var mission = quiet_mission([])
  mission.inertia = Inertia.new(Mat3.from_scale(vec3(2.0, 2.0, 2.0)))
  mission.camera = vec3(1.0, 3.0, -2.0) / F64(14.0).sqrt()
  mission.wheels = [wheel_on("A", vec3(11.0, 3.0, 10.0)), wheel_on("B", vec3(3.0, 1.0, 3.0))]
  for edit wheel in mission.wheels { wheel.max_momentum = 1.0 }
  var craft = Craft.new(mission, none)
  steer(edit craft, -mission.camera, until: 240s)
  expect craft.view().error(-mission.camera) < 1e-6
}

const flat_file: Str = embed "../test/flat.json"
const flat_report: Str = embed "../test/flat_report.txt"

test "wheels in one plane are reported when they're typed to two decimals" with scenarios {
  with_tool(() => {
    expect run_command("-", input: flat_file) == CommandResult { stdout: flat_report }
  })
}

const leaning_file: Str = embed "../test/leaning.json"
const leaning_report: Str = embed "../test/leaning_report.txt"
const leaning_more_report: Str = embed "../test/leaning_more_report.txt"

// The root sum of squares of four leans is 0.0172 in the first file, and 0.018 in the second.
test "a weak axis is reported if it's just under the limit, and not if it's just over"
    with scenarios {
  with_tool(() => {
    expect run_command("-", input: leaning_file) == CommandResult { stdout: leaning_report }
    expect run_command("-", input: leaning_file.replace("0.0086", "0.009"))
      == CommandResult { stdout: leaning_more_report }
  })
}

test "wheels along one line are reported, and so is a craft with none left" with scenarios {
  with_tool(() => {
    parallel = small_file
      .replace(`"axis": [0, 1, 0]`, `"axis": [-1, 0, 0]`)
      .replace(`"axis": [0, 0, 1]`, `"axis": [1, 0, 0]`)
    expect run_command("-", input: parallel).stdout.lines()[1]
      == "WARNING: the wheels can't turn the craft about all three axes. They make torque only about body axis [1, 0, 0]."

    only_z =
      small_file.lines().filter(line => not line.contains(`"X"`) and not line.contains(`"Y"`))
    expect run_command("-", input: only_z.join("\n")).stdout.contains(
      "Wheel Z failed: 1 of 2 captured\nWARNING: the wheels can't turn the craft about all three axes. They make no torque at all.\n"
    )
  })
}
