// The worst error. The tests of the worst roll are in roll.tests.
import math { tau }
import vectors { vec3 }
import extra/space { Mat3, Quat, angle_between }
import server/scenarios
import ./body { Inertia }
import ./commands { adrift_report, run_adrift, with_tool }
import ./craft { Craft }
import ./environment { Disturbance, Wave }
import ./flight { fly, fly_watched }
import ./geometry { x_axis, y_axis, z_axis, zero }
import ./samples {
  GridPoint, Pass, Small, equatorial, giving_up, quiet_mission, spot_below, target_at, verdicts,
}
import ./tumbles { PeriodMs, Push, Scaled, Tumble, first_step, short_steps, substeps }

test "an error that peaks between two steps is seen" {
  // The camera leaves at 0.1 rad/s and comes back a second later, so it strays 0.025 rad.
  leaving = View { direction: z_axis, velocity: x_axis * 0.1 }
  back = View { ..leaving, velocity: x_axis * -0.1 }
  expect quick_bound(leaving, back, z_axis, seconds: 1.0, snap: 0.0) >= 0.025
}

test "the allowance between steps goes by the faster end, and stops at half a turn" {
  (first_speed, last_speed) = each((0.1, 0.0), (0.0, 0.1))
  first = View { direction: z_axis, velocity: x_axis * first_speed }
  last = View { direction: z_axis, velocity: x_axis * last_speed }

  // The path is 0.1 at the faster speed, and 0.05 more since it ends that far from a linear one's
  // end.
  expect quick_bound(first, last, z_axis, seconds: 1.0, snap: 0.0).is_near(0.15 / 2.0, 1e-15)
  expect quick_bound(first, last, -z_axis, seconds: 1.0, snap: 0.0) == math.pi
}

test "the worst error is never under either end's, even if the camera is still at both" {
  (on, off) =
    (View { direction: z_axis, velocity: zero }, View { direction: x_axis, velocity: zero })
  expect quick_bound(on, off, each(z_axis, x_axis), seconds: 1.0, snap: 0.0)
    .is_near(math.pi / 2.0, 1e-15)
}

// With no wheels, a torque of T cos(ωt) swings the craft out to 2T / Iω² and back.
test "the worst error is never under the true peak, wherever the steps fall" (period_ms: PeriodMs) {
  wave = Wave { period: 1ms * period_ms, phase: tau / 4.0 }
  var mission = quiet_mission([target_at(0s, wave.period, z_axis)])
  mission.wheels = []
  mission.environment.disturbances = [Disturbance { torque: x_axis * 0.01, frame: :body, wave }]
  peak = 2.0 * 0.01 / (2.0 * (tau / wave.period.float_seconds()).powi(2))
  expect peak <= fly(mission, none).exposures[0].worst_error <= peak * 1.02
}

// With no wheels, the craft starts from rest under a torque that reverses during its first step. So
// the camera is fastest in the middle of the step, and may turn back just before the end.
test "a peak isn't missed when the torque reverses during a step" {
  (torque, frequency) = (3.0, tau / 3.2)
  phase = tau / 2.0 - frequency * F64(each(0..=100)) / 1000.0
  var peak = 0.0
  for tick in 0..=1000 {
    time = F64(tick) / 10_000.0
    swing = time * phase.cos() - ((frequency * time + phase).sin() - phase.sin()) / frequency
    peak = max(peak, swing.abs() * torque / (2.0 * frequency))
  }

  var mission = quiet_mission([Target { ..target_at(0s, 100ms, z_axis), tolerance: peak * 0.999 }])
  mission.wheels = []
  wave = Wave { period: 3.2s, phase }
  mission.environment.disturbances = [Disturbance { torque: x_axis * torque, frame: :body, wave }]
  expect verdicts(fly(mission, none)) == [:late]
}

// The steady torque cancels the wave's mean, so the camera ends the step at rest, where it began.
// In the middle it's 4e-5° off.
test "a peak isn't missed when the camera goes out and comes back within a step" {
  half_step = tau / 3.2 * 0.05
  tolerance = F64(1e-5).to_radians()
  var mission = quiet_mission([Target { ..target_at(0s, 100ms, z_axis), tolerance }])
  mission.wheels = []
  wave = Wave { period: 3.2s, phase: tau / 4.0 - half_step }
  mission.environment.disturbances = [
    Disturbance { torque: x_axis * 1.4, frame: :body, wave },
    Disturbance { torque: x_axis * (-1.4 * half_step.sin() / half_step), frame: :body },
  ]
  expect verdicts(fly(mission, none)) == [:late]
}

// `offset` is how far the wave's crest is from the middle of the step, in hundredths of a radian.
data Swing { period_ms: PeriodMs, strength: Small, offset: Small }

// A steady torque brings the camera back to rest as the step ends, so that the ends show as little
// as they can. With no wheels, the angle is the torque's second integral over the inertia.
test "no mix of disturbances hides a peak inside a step" (swings: [Swing; 3]) {
  length = 20us * (swings.map(swing => swing.period_ms).min() else panic("there are three"))
  seconds = length.float_seconds()
  var mission = quiet_mission([target_at(0s, length, z_axis)])
  mission.wheels = []
  var angles = List.filled(101, F64(0.0)), steady = 0.0
  for swing in swings {
    (torque, frequency) = (F64(swing.strength) * 0.1, tau * 1000.0 / F64(swing.period_ms))
    phase = tau / 4.0 - frequency * seconds / 2.0 + F64(swing.offset) * 0.01
    wave = Wave { period: 1ms * swing.period_ms, phase }
    mission.environment.disturbances.push(Disturbance {
      torque: x_axis * torque,
      frame: :body,
      wave,
    })

    mean = (phase.cos() - (frequency * seconds + phase).cos()) / (frequency * seconds)
    steady -= torque * mean
    for tick, edit angle in angles {
      time = seconds * F64(tick) / 100.0
      swept = time * phase.cos() - ((frequency * time + phase).sin() - phase.sin()) / frequency
      angle += torque * (swept / frequency - mean * time * time / 2.0) / 2.0
    }
  }

  mission.environment.disturbances.push(Disturbance { torque: x_axis * steady, frame: :body })
  worst_error = fly(mission, none).exposures[0].worst_error
  for angle in angles { expect angle.abs() <= worst_error + 1e-15 }
}

// The target lies along the momentum, so the camera circles it at atan(6 / 228).
test "a wobble's worst error is its true size" {
  target = target_at(0s, 30s, vec3(6.0, 0.0, 228.0).normalize_or_zero())
  var mission = quiet_mission([giving_up(Target { ..target, tolerance: F64(1.6).to_radians() })])
  mission.inertia = Inertia.new(Mat3.from_scale(vec3(2.0, 2.0, 3.8)))
  mission.wheels = []
  mission.initial_rate = vec3(3.0, 0.0, 60.0) * F64(1.0).to_radians()
  flight = fly(mission, none)
  expect verdicts(flight) == [:captured]
  expect 0.0 <= flight.exposures[0].worst_error - F64(6.0 / 228.0).atan() < 1e-7
}

test "a camera that sweeps past its target isn't charged for the way that it goes" with scenarios {
  with_tool(() => {
    members = """
      "initial_rate_deg_s": [0, 1, 0],
      "targets": [
        \{"name": "Star", "start_s": 0, "exposure_s": 0.1, "direction": [0.00087, 0.00111, 1], "tolerance_deg": 0.1, "give_up": true}
      ]
      """
    expect run_adrift(members)
      == adrift_report(1, ["Star          0    0.1       0.1000         0.0810  captured"])
  })
}

// The craft has no wheels, and the spot starts straight below it, along -x.
fn worst_in_first_step(camera: Vector, rate: Vector, disturbances: [Disturbance] = []) -> F64 {
  var mission = Mission {
    ..quiet_mission([]),
    wheels: [],
    camera,
    initial_rate: rate,
    orbit: equatorial,
  }

  mission.environment.disturbances = copy disturbances
  (before, after) = first_step(mission, x_axis)
  Leg.new(before, after, mission).worst_error(:ground(spot_below(equatorial, 0s)))
}

const following = equatorial.sightline(spot_below(equatorial, 0s), 0s).rate()

test "a camera that turns with the spot isn't charged for the 0.0014 rad that both sweep" {
  expect worst_in_first_step(-x_axis, following) < 2e-9
}

test "an error that only grows gets no allowance" {
  expect worst_in_first_step(y_axis, following * 0.0).is_near(pi / 2.0 + following.z * 0.1, 2e-9)
}

test "a spot that passes straight behind the camera during a step is half a turn off" {
  expect worst_in_first_step((x_axis + y_axis * 7e-4).normalize_or_zero(), following * 0.0) == pi
}

// The steady torque cancels the wave's mean, so the camera ends the step on the spot and at its
// rate. In the middle it's 9.3645e-7 rad off.
test "a camera that leaves the spot and comes back within a step is seen to" {
  half_step = tau / 3.2 * 0.05
  wave = Wave { period: 3.2s, phase: tau / 4.0 - half_step }
  pushes = [
    Disturbance { torque: z_axis * 1.4, frame: :body, wave },
    Disturbance { torque: z_axis * (-1.4 * half_step.sin() / half_step), frame: :body },
  ]
  expect worst_in_first_step(-x_axis, following, pushes) > 9.3645e-7
}

// What short steps show of a long one: the worst error, and the greatest rate. The long step
// doesn't end quite where they do, and `slack` allows for that.
data Truth { error: F64, fastest: F64, slack: F64 }

fn Truth.of(before: Moment, after: Moment, subject: Subject, mission: Mission) -> Truth {
  moments = short_steps(before, after, mission)
  cameras = moments.map(at => at.motion.attitude.rotate(mission.camera))
  var error = 0.0, fastest = 0.0
  for index, at in moments {
    error = max(error, angle_between(cameras[index], mission.direction_to(subject, at.time)))
    fastest = max(fastest, at.rate(mission).length())
  }

  slack = (after.motion.attitude.rotate(mission.camera) - cameras[substeps]).length() + 1e-13
  Truth { error, fastest, slack }
}

// The subject is a spot if there's a pass, and starts along `facing` in the body. `check_step`
// flies one step, and returns its ends. A steady torque is then added that brings the camera back
// toward where it began, so that the ends show little of the peak, and the step is checked again.
fn check_tumble(
  tumble: Tumble,
  pass: Pass?,
  facing: Vector,
  check_step: fn(Mission, Subject) -> (Moment, Moment),
) {
  var mission = Mission { ..tumble.mission(), orbit: pass?.orbit() }
  subject: Subject = if pass is some(over) { :ground(over.spot()) } else { :direction(x_axis) }
  mission.initial_attitude =
    Quat.rotation_between(facing, mission.direction_to(subject, 0s)) else return
  for _ in 0..3 {
    (before, after) = check_step(mission, subject)
    turn = before.motion.attitude.inverse().times(after.motion.attitude).to_rotation_vector()
    torque = mission.inertia.matrix.apply(turn) * (-2.0 / after.time.float_seconds().powi(2))
    mission.environment.disturbances.push(Disturbance { torque, frame: :body })
  }
}

// Flies an exposure of one step, whose target starts `aside` from the camera.
fn expect_worst_error_close(tumble: Tumble, aside: Scaled, pass: Pass?) {
  check_tumble(tumble, pass, tumble.mission().camera + aside.vector(), (tumbling, subject) => {
    var mission = Mission { ..tumbling, targets: [Target { ..target_at(0s, 1h, x_axis), subject }] }
    mission.targets[0].end =
      Craft.new(mission, none).longest_step(may_use_coils: false) else panic("it's slow")
    before = Craft.new(mission, none).moment()
    var after = before
    found =
      fly_watched(mission, none, (craft, _) => { after = craft.moment() }).exposures[0].worst_error
    truth = Truth.of(before, after, subject, mission)
    expect truth.error - truth.slack <= found <= truth.error * 1.02 + F64(0.001).to_radians()
    (before, after)
  })
}

test "the worst error is never too low, nor too high by over 2% and 0.001°, in any tumble" (
  tumble: Tumble,
  aside: Scaled,
  pass: Pass?,
) {
  expect_worst_error_close(tumble, aside, pass)
}

// The torque swings the camera out and back as the craft rolls, and the step's ends hardly show it.
test "a peak isn't missed when a roll bends the camera's way within a step" {
  still = Scaled { point: GridPoint { x: 0, y: 0, z: 0 }, scale: 0 }
  push = Push { torque: still, is_inertial: false, period_ms: none, phase: 0 }
  diagonal = GridPoint { x: -1, y: -1, z: -1 }
  tumble = Tumble {
    is_skewed: false,
    camera: diagonal,
    rate: Scaled { point: diagonal, scale: -2 },
    levels: none,
    pushes: [push, push],
  }

  expect_worst_error_close(tumble, still, none)
}

fn chord(angle: F64) -> F64 { 2.0 * (angle / 2.0).sin() }

// The craft starts with the spot along `facing`, or else on target.
test "the worst error from a spot is never under the true one, and is near it, in any tumble" (
  tumble: Tumble,
  pass: Pass,
  facing: GridPoint?,
) {
  toward_spot = facing?.vector().normalize() else tumble.mission().camera
  check_tumble(tumble, pass, toward_spot, (mission, spot) => {
    (before, after) = first_step(mission, x_axis)
    found = Leg.new(before, after, mission).worst_error(spot)
    truth = Truth.of(before, after, spot, mission)
    seconds = after.time.float_seconds()
    path = (truth.fastest + pass.orbit().sightline_pace()) * seconds

    // Torques get an allowance for how far they could push the camera, even if they cancel. It's on
    // the chord, which near a half turn is worth more of an angle.
    most_torque = math.sum_of(mission.environment.disturbances, push => push.torque.length())
      + math.sum_of(mission.wheels, wheel => wheel.max_torque)
      + truth.fastest * before.motion.momentum.length()
    bend = path.powi(2) + most_torque * seconds.powi(2) / mission.inertia.least
    expect truth.error - truth.slack <= found
    expect chord(found) <= chord(truth.error) + truth.slack + bend / 10.0
    (before, after)
  })
}
