// Following a spot on the ground.
import csv
import math
import vectors { vec3 }
import extra/space { Mat3, Quat }
import server/scenarios { CommandResult, run_command }
import ./body { Inertia }
import ./commands { adrift_report, adrift_table, refusal, run_adrift, with_tool }
import ./craft { Craft, steer }
import ./flight { fly }
import ./geometry { z_axis }
import ./mission { Mission }
import ./mission_file { read_mission }
import ./orbit { Orbit, Spot }
import ./samples {
  FailedWheel, GridPoint, Pass, equatorial, example_day, low_orbit, quiet_mission, spot_below,
  target_at, target_on, three_wheels, verdicts,
}
import ./trace { TraceRow }

// The greatest error and rate at the end of any step.
data Followed { error: F64 = 0.0, rate: F64 = 0.0 }

fn Craft.follow(edit self, spot: Spot, until: Duration) -> Followed {
  var worst = Followed {}
  while @time < until {
    step = @longest_step() else panic("it's slow")
    @advance(min(@time + step, until), :ground(spot), may_use_coils: false)
    worst.error = max(worst.error, @view().error(@mission.sightline(spot, @time).direction))
    worst.rate = max(worst.rate, @rate().length())
  }

  worst
}

test "the camera settles on any spot and follows it with no lag or roll, with any one wheel failed" (
  pass: Pass,
  camera: GridPoint,
  rate: GridPoint,
  failed: FailedWheel?,
) {
  var mission = quiet_mission([])
  mission.orbit = pass.orbit()
  mission.camera = camera.vector().normalize() else return
  mission.initial_rate = rate.vector() * 0.001
  for edit wheel in mission.wheels { (wheel.max_torque, wheel.max_momentum) = (0.04, 1.0) }
  spot = spot_below(pass.orbit(), 250s)
  var craft = Craft.new(mission, failed)
  _ = craft.follow(spot, until: 200s)

  // What's left comes of holding each command for a step, so it grows with the line's acceleration.
  // Without the line's own acceleration, the lag would be fifty times this.
  slack = 0.05 * pass.orbit().sightline_pace().powi(2) + 1e-6
  expect craft.follow(spot, until: 300s).error < slack
  expect craft.rate().dot(mission.camera).abs() < slack
}

// The spot is straight below at 300 s, when the line to it turns at 0.0143 rad/s.
fn overhead_pass() -> (Mission, Spot) {
  (Mission { ..quiet_mission([]), orbit: equatorial }, spot_below(equatorial, 300s))
}

test "a slew limit that's just over a spot's rate slows the turn to it, and costs no lag" {
  var (mission, spot) = overhead_pass()
  mission.tuning.max_slew_rate = 0.0144
  var craft = Craft.new(mission, none)
  expect craft.follow(spot, until: 200s).rate.is_near(0.0144, 1e-12)
  expect craft.follow(spot, until: 400s).error < 1e-6
}

test "the camera falls behind a spot that's over the slew limit, and then catches up" {
  var (mission, spot) = overhead_pass()
  mission.tuning.max_slew_rate = 0.012
  var craft = Craft.new(mission, none)
  _ = craft.follow(spot, until: 200s)
  overhead = craft.follow(spot, until: 450s)
  expect overhead.error > 0.05 and overhead.rate.is_near(0.012, 1e-12)
  expect craft.follow(spot, until: 500s).error < 1e-6
}

test "a craft that starts over its slew limit is slowed, and its roll stopped, as for a direction" {
  var (mission, spot) = overhead_pass()
  mission.inertia = Inertia.new(Mat3.from_scale(vec3(2.0, 2.0, 2.0)))
  mission.tuning.max_slew_rate = 0.001
  toward = mission.sightline(spot, 0s).direction
  mission.initial_rate = z_axis.cross(toward) * 0.003 + z_axis * 0.002
  var following = Craft.new(mission, none), staring = Craft.new(mission, none)
  _ = following.follow(spot, until: 1s)
  steer(edit staring, toward, until: 1s)
  expect following.rate().z.is_near(staring.rate().z, 1e-8)
  expect following.rate().length().is_near(staring.rate().length(), 1e-8)
}

// With no wheel on z, the roll is back to what it was whenever the camera faces the way it began.
test "a roll that the wheels can't stop doesn't make the camera lag" {
  var (mission, spot) = overhead_pass()
  mission.wheels = three_wheels()
  mission.inertia = Inertia.new(Mat3.from_scale(vec3(2.0, 2.0, 1.5)))
  mission.initial_rate = z_axis * 0.02
  mission.initial_attitude = Quat.rotation_between(z_axis, mission.sightline(spot, 300s).direction)
    else panic("both are unit vectors")
  var craft = Craft.new(mission, 2)
  _ = craft.follow(spot, until: 200s)
  expect craft.follow(spot, until: 300s).error < 1e-5 and craft.rate().z > 0.019
}

test "spots and directions are served in order, and each is judged while another is served" {
  (first, second) = (spot_below(low_orbit, 210s), spot_below(low_orbit, 410s))
  (toward_first, toward_second) =
    (low_orbit.sightline(first, 205s).direction, low_orbit.sightline(second, 405s).direction)
  var mission = quiet_mission([
    target_on(405s, 410s, second),
    target_at(400s, 420s, toward_second),
    target_at(205s, 210s, toward_first),
    target_on(200s, 220s, first),
  ])
  mission.orbit = low_orbit

  flight = fly(mission, none)
  expect verdicts(flight) == [:drifted(405.1s), :hidden, :hidden, :captured]

  // The directions point into the Earth, but they're still steered to and measured. A spot moves
  // 0.08° in a step, and the tolerance is 0.1°.
  expect flight.exposures.map(exposure => exposure.first_miss?.from) == [405.1s, none, 205.1s, none]
}

// The exposure runs nearly from one horizon to the other.
test "the example day's craft follows a pass straight overhead to 0.005°, with any wheel failed" {
  var mission = read_mission(example_day)
  flown = Orbit { altitude: 500.0, inclination: each(0.0, 1.7, math.pi) }
  mission.orbit = flown
  mission.targets = [target_on(170s, 770s, spot_below(flown, 470s))]
  exposure = fly(mission, each(none, 0, 1, 2, 3)).exposures[0]
  expect exposure.verdict() is :captured and exposure.worst_error.to_degrees() < 0.005
}

// Overhead, the turn takes over 0.028 N·m·s.
test "a spot is lost when the wheels fill up as they follow it" {
  spot = spot_below(low_orbit, 150s)
  var mission = Mission { ..quiet_mission([target_on(50s, 160s, spot)]), orbit: low_orbit }
  mission.initial_attitude = Quat.rotation_between(z_axis, low_orbit.sightline(spot, 0s).direction)
    else panic("both are unit vectors")
  expect verdicts(fly(mission, none)) == [:captured]
  for edit wheel in mission.wheels { wheel.max_momentum = 0.012 }
  expect verdicts(fly(mission, none)) is [:drifted(time)] and 70s < time < 150s
}

const stationary_file: Str = embed "../test/stationary.json"
const stationary_report: Str = embed "../test/stationary_report.txt"

test "a craft that hangs over a spot needs the wheel that turns it with the Earth" with scenarios {
  with_tool(() => {
    expect run_command("-", input: stationary_file) == CommandResult { stdout: stationary_report }

    // Without it, the error in the trace is as far as the Earth has turned.
    trace = run_command("- --trace 60s --failed Z", input: stationary_file).stdout
    expect csv.decode<TraceRow>(trace, ',').map(row => row.error_deg.round_to(4))
      == [0.0004, 0.2507, 0.5014]
  })
}

test "a spot moves away from a camera that's still, and a star behind the Earth is missed"
    with scenarios {
  with_tool(() => {
    members = """
      "camera_axis": [-1, 0, 0],
      "orbit": \{"altitude_km": 500, "inclination_deg": 0},
      "targets": [
        \{"name": "Short", "start_s": 0, "exposure_s": 1, "ground": \{"latitude_deg": 0, "longitude_deg": 0}, "tolerance_deg": 1},
        \{"name": "Long", "start_s": 0, "exposure_s": 3, "ground": \{"latitude_deg": 0, "longitude_deg": 0}, "tolerance_deg": 1},
        \{"name": "Star", "start_s": 0, "exposure_s": 1, "direction": [-1, 0, 0], "tolerance_deg": 0.1}
      ]
      """
    expect run_adrift(members) == adrift_report(1, [
      "Short         0      1       1.0000         0.8190  captured",
      "Long          0      3       1.0000         2.4558  missed: drifted off at 1.2 s",
      "Star          0      1       0.1000         0.0000  missed: out of view at the start",
    ])
  })
}

test "an orbit's angles and the Earth's turning put real places where they are" with scenarios {
  with_tool(() => {
    members = """
      "camera_axis": [-2, -1.4, -1.75],
      "orbit": \{"altitude_km": 500, "inclination_deg": 97.4, "node_deg": 40, "phase_deg": 33, "greenwich_deg": -105.3},
      "targets": [
        \{"name": "Tokyo Bay", "start_s": 45, "exposure_s": 1e-05, "ground": \{"latitude_deg": 35.5, "longitude_deg": 139.9}, "tolerance_deg": 10},
        \{"name": "Osaka", "start_s": 50, "exposure_s": 1e-05, "ground": \{"latitude_deg": 34.69, "longitude_deg": 135.5}, "tolerance_deg": 10},
        \{"name": "Sapporo", "start_s": 162, "exposure_s": 1e-05, "ground": \{"latitude_deg": 43.06, "longitude_deg": 141.35}, "tolerance_deg": 45},
        \{"name": "Sydney", "start_s": 170, "exposure_s": 1e-05, "ground": \{"latitude_deg": -33.87, "longitude_deg": 151.21}, "tolerance_deg": 180}
      ]
      """
    expect run_adrift(members) == adrift_table(2, [
      "Target     Start s      End s  Tolerance °  Worst error °  Verdict",
      "Tokyo Bay       45   45.00001      10.0000         1.3462  captured",
      "Osaka           50   50.00001      10.0000        37.9185  missed: off target at the start",
      "Sapporo        162  162.00001      45.0000        31.9453  captured",
      "Sydney         170  170.00001     180.0000        56.0918  missed: out of view at the start",
    ])
  })
}

test "a target on the ground is refused if there's no orbit" with scenarios {
  with_tool(() => {
    members = """
      "targets": [
        \{"name": "Star", "start_s": 0, "exposure_s": 1, "direction": [0, 0, 1], "tolerance_deg": 0.1},
        \{"name": "Spot", "start_s": 0, "exposure_s": 1, "ground": \{"latitude_deg": 0, "longitude_deg": 0}, "tolerance_deg": 0.1}
      ]
      """
    expect run_adrift(members)
      == refusal("targets[1] is on the ground, so the mission needs an orbit")
  })
}

test "a target with both a direction and a spot is refused" with scenarios {
  with_tool(() => {
    members = """
      "orbit": \{"altitude_km": 500, "inclination_deg": 0},
      "targets": [
        \{"name": "Both", "start_s": 0, "exposure_s": 1, "ground": \{"latitude_deg": 0, "longitude_deg": 0}, "tolerance_deg": 0.1, "direction": [0, 0, 1]}
      ]
      """
    expect run_adrift(members) == refusal("targets[0] can't have both direction and ground")
  })
}
