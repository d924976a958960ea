import vectors { vec3 }
import ./environment { Disturbance }
import ./geometry { x_axis, y_axis, z_axis }
import ./samples { Exponent, FailedWheel, GridPoint, quiet_mission, target_at, ten_to, verdicts }
import ./wheel { WheelDesign }

test "a target is captured if there's time to turn to it, whatever order it's listed in" {
  mission = quiet_mission([
    target_at(200s, 210s, -x_axis),
    target_at(80s, 90.05s, x_axis),
    target_at(95s, 100s, y_axis),
  ])
  expect verdicts(fly(mission, none)) == [:captured, :captured, :late]
}

test "overlapping targets are each judged by where the camera really points" {
  mission = quiet_mission([
    target_at(0s, 10s, z_axis),
    target_at(2s, 3s, z_axis),
    target_at(5s, 200s, x_axis),
  ])
  expect verdicts(fly(mission, none)) == [:captured, :captured, :late]
}

test "a camera on the side captures what it faces, and not what body z faces" {
  var mission = quiet_mission([target_at(0s, 5s, x_axis), target_at(1s, 4s, z_axis)])
  mission.camera = x_axis
  expect verdicts(fly(mission, none)) == [:captured, :late]
}

test "a picture is lost when a wheel fills up during it" {
  var mission = quiet_mission([target_at(0s, 190s, z_axis), target_at(190s, 230s, z_axis)])
  mission.environment.disturbances = [Disturbance { torque: x_axis * 1e-3, frame: :body }]
  mission.tuning.bandwidth = 1.0
  expect verdicts(fly(mission, none)) == [:captured, :captured]

  // Without the skewed wheel, X is full after 0.2 N·m·s / 0.001 N·m = 200 s.
  flight = fly(mission, 3)
  expect verdicts(flight) is [:captured, :drifted(time)] and 200s < time < 203s
  expect flight.peak_fullness[0].is_near(1.0, 1e-12) and flight.peak_fullness[3] == 0.0
}

test "a flight with a failed wheel is that of a craft that never had it" (
  position: FailedWheel,
  axis: GridPoint,
  torque: Exponent,
  momentum: Exponent,
  toward: GridPoint,
) {
  var without = quiet_mission([target_at(2s, 5s, toward.vector().normalize() else return)])
  without.wheels[0].initial_momentum = 0.1
  without.coils.max_dipole = vec3(5.0, 5.0, 5.0)
  var broken = copy without
  broken.wheels.insert(position, WheelDesign {
    name: "Failed",
    axis: axis.vector().normalize() else return,
    max_torque: ten_to(torque),
    max_momentum: ten_to(momentum),
    initial_momentum: ten_to(momentum),
  })

  (flight, expected) = (fly(broken, position), fly(without, none))
  expect flight.stopped_at == expected.stopped_at and flight.dead_axes == expected.dead_axes
  expect flight.exposures[0].worst_error == expected.exposures[0].worst_error
  expect flight.final_stored == expected.final_stored
}

type Tenths = Int where 0 <= it <= 600
data Shot { start: Tenths, length: Tenths, toward: GridPoint }

test "every target is watched from its start to its end, however they're timed" (
  shots: List<Shot>,
) {
  targets = shots.filter_map(shot => {
    start = 101ms * shot.start
    target_at(start, start + 7ms * shot.length + 1us, try shot.toward.vector().normalize())
  })

  flight = fly(quiet_mission(targets), none)
  expect flight.exposures.map(exposure => exposure.target) == targets
  for exposure in flight.exposures {
    expect exposure.watched_until == exposure.target.end
    expect (exposure.verdict() is :captured) == (exposure.worst_error <= exposure.target.tolerance)
  }
}
