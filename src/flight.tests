import vectors { vec3 }
import ./environment { Disturbance }
import ./geometry { x_axis, y_axis, z_axis }
import ./samples {
  Exponent, FailedWheel, GridPoint, quiet_mission, target_at, ten_to, three_wheels, verdicts,
  wheel_on,
}
import ./wheel { WheelDesign }

test "a target is captured if there's time to turn to it, whatever order it's listed in" {
  mission = quiet_mission([
    target_at(200s, 210s, -x_axis),
    target_at(80s, 90.05s, x_axis),
    target_at(95s, 100s, y_axis),
  ])
  expect verdicts(fly(mission, none)) == [:captured, :captured, :late]
}

test "overlapping targets are each judged by where the camera really points" {
  mission = quiet_mission([
    target_at(0s, 10s, z_axis),
    target_at(2s, 3s, z_axis),
    target_at(5s, 200s, x_axis),
  ])
  expect verdicts(fly(mission, none)) == [:captured, :captured, :late]
}

test "a camera on the side captures what it faces, and not what body z faces" {
  var mission = quiet_mission([target_at(0s, 5s, x_axis), target_at(1s, 4s, z_axis)])
  mission.camera = x_axis
  expect verdicts(fly(mission, none)) == [:captured, :late]
}

test "a picture is lost when a wheel fills up during it" {
  var mission = quiet_mission([target_at(0s, 190s, z_axis), target_at(190s, 230s, z_axis)])
  mission.environment.disturbances = [Disturbance { torque: x_axis * 1e-3, frame: :body }]
  mission.tuning.bandwidth = 1.0
  expect verdicts(fly(mission, none)) == [:captured, :captured]

  // Without the skewed wheel, X is full after 0.2 N·m·s / 0.001 N·m = 200 s.
  flight = fly(mission, 3)
  expect verdicts(flight) is [:captured, :drifted(time)] and 200s < time < 203s
  expect flight.peak_fullness[0].is_near(1.0, 1e-12) and flight.peak_fullness[3] == 0.0
}

test "a craft with a dead axis says which, and is still flown" {
  var mission = quiet_mission([target_at(100s, 110s, x_axis)])
  mission.wheels = three_wheels()
  expect fly(mission, none).dead_axes.is_empty()
  expect fly(mission, 1).dead_axes == [y_axis] and verdicts(fly(mission, 1)) == [:late]
  expect fly(mission, 2).dead_axes == [z_axis] and verdicts(fly(mission, 2)) == [:captured]
}

test "a target that's straight behind is reached by either wheel that can turn the camera" {
  var mission = quiet_mission([target_at(200s, 210s, -z_axis)])
  mission.wheels = three_wheels()
  expect verdicts(fly(mission, each(0, 1))) == [:captured]
}

// The wheels are in one plane, but for a slip in a late decimal. The craft rolls about the dead
// axis, which the controller would like to stop.
test "a dead axis doesn't slow a turn when the wheels are only nearly in one plane" {
  var mission = quiet_mission([target_at(100s, 110s, (x_axis + z_axis) / F64(2.0).sqrt())])
  mission.initial_rate = z_axis * 0.0035
  mission.wheels = [
    wheel_on("A", x_axis),
    wheel_on("B", vec3(-0.5, 0.866, 0.0)),
    wheel_on("C", vec3(-0.5, -0.866, each(0.0, 0.002, 0.02))),
  ]
  flight = fly(mission, none)
  expect flight.dead_axes.size == 1 and verdicts(flight) == [:captured]
}

// The two wheels are a tenth of a degree from parallel, so y counts as dead. But they store
// 0.0004 N·m·s about it, which would pass to the craft if they were slowed.
test "a craft at rest stays on target when nearly parallel wheels spin against each other" {
  var mission = quiet_mission([target_at(0s, 300s, z_axis)])
  mission.wheels = [
    WheelDesign { ..wheel_on("X", x_axis), initial_momentum: 0.19 },
    WheelDesign { ..wheel_on("Spare", vec3(1.0, 0.002, 0.0)), initial_momentum: -0.19 },
    wheel_on("Z", z_axis),
  ]
  expect verdicts(fly(mission, none)) == [:captured]
}

test "a flight with a failed wheel is that of a craft that never had it" (
  position: FailedWheel,
  axis: GridPoint,
  torque: Exponent,
  momentum: Exponent,
  toward: GridPoint,
) {
  var without = quiet_mission([target_at(2s, 5s, toward.vector().normalize() else return)])
  without.wheels[0].initial_momentum = 0.1
  without.coils.max_dipole = vec3(5.0, 5.0, 5.0)
  var broken = copy without
  broken.wheels.insert(position, WheelDesign {
    name: "Failed",
    axis: axis.vector().normalize() else return,
    max_torque: ten_to(torque),
    max_momentum: ten_to(momentum),
    initial_momentum: ten_to(momentum),
  })

  (flight, expected) = (fly(broken, position), fly(without, none))
  expect flight.stopped_at == expected.stopped_at and flight.dead_axes == expected.dead_axes
  expect flight.exposures[0].worst_error == expected.exposures[0].worst_error
  expect flight.final_stored == expected.final_stored
}

type Tenths = Int where 0 <= it <= 600
data Shot { start: Tenths, length: Tenths, toward: GridPoint }

test "every target is watched from its start to its end, however they're timed" (
  shots: List<Shot>,
) {
  targets = shots.filter_map(shot => {
    start = 101ms * shot.start
    target_at(start, start + 7ms * shot.length + 1us, try shot.toward.vector().normalize())
  })

  flight = fly(quiet_mission(targets), none)
  expect flight.exposures.map(exposure => exposure.target) == targets
  for exposure in flight.exposures {
    expect exposure.watched_until == exposure.target.end
    expect (exposure.verdict() is :captured) == (exposure.worst_error <= exposure.target.tolerance)
  }
}
