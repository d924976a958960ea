import ./geometry { x_axis, z_axis }
import ./samples { quiet_mission, target_at, three_wheels }

test "a picture survives only if it's captured without each wheel" {
  var mission = quiet_mission([target_at(0s, 5s, z_axis), target_at(100s, 110s, x_axis)])
  expect Study.of(mission).survives(1)

  mission.wheels = three_wheels()
  study = Study.of(mission)
  expect study.failures.map(flight => flight.has_captured(1)) == [true, false, true]
  expect study.nominal.has_captured(1)
  expect study.survives(0) and not study.survives(1)
}
