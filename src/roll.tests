// The limit on roll.
import math { tau }
import vectors { vec3 }
import extra/space { Mat3, Quat }
import server/scenarios { CommandResult, run_command }
import ./body { Inertia }
import ./commands { adrift_report, refusal, run_adrift, with_tool }
import ./environment { Disturbance, Wave }
import ./exposure { Target }
import ./flight { fly }
import ./geometry { Vector, x_axis, z_axis }
import ./measure { Leg }
import ./mission { Mission }
import ./moment { Moment }
import ./samples { GridPoint, quiet_mission, target_at, verdicts }
import ./tumbles { PeriodMs, Tumble, first_step, short_steps, substeps }

fn Moment.roll(self, mission: Mission) -> F64 {
  @motion.rate(mission.inertia, @stored).dot(mission.camera)
}

// A steady torque is added that takes away most of the roll's change over the step. That moves its
// peak away from the ends.
test "the worst roll is never under the true one, and is near it, however the craft tumbles" (
  tumble: Tumble,
) {
  var mission = tumble.mission()
  for _ in 0..3 {
    (before, after) = first_step(mission, x_axis)
    rolls = short_steps(before, after, mission).map(moment => moment.roll(mission))
    truth = rolls.map(roll => roll.abs()).max() else panic("there are some")
    found = Leg.new(before, after, mission).worst_roll()

    // The long step doesn't end quite where the short ones do.
    seconds = (after.time - before.time).float_seconds()
    torque = math.sum_of(mission.environment.disturbances, push => push.torque.length())
      + math.sum_of(mission.wheels, wheel => wheel.max_torque)
    most_rate = (before.motion.momentum.length() + before.stored.length() + torque * seconds)
      / mission.inertia.least
    slack = (after.roll(mission) - rolls[substeps]).abs() + most_rate * 1e-13
    expect truth - slack <= found <= truth + most_rate * 0.02

    change = mission.camera * ((rolls[substeps] - rolls[0]) / seconds)
    steady = Disturbance { torque: -mission.inertia.matrix.apply(change), frame: :body }
    mission.environment.disturbances.push(steady)
  }
}

// Two waves cross zero in the middle of the step, and cancel at its ends. So the craft has no roll
// there, and no torque to show that it had any.
test "a roll that comes and goes within a step isn't missed" (periods_ms: [PeriodMs; 2]) {
  var mission = quiet_mission([])
  mission.wheels = []
  mission.max_step = 20us * min(periods_ms[0], periods_ms[1])
  half_step = mission.max_step.float_seconds() / 2.0
  var peak = 0.0
  for index, period in periods_ms {
    frequency = tau * 1000.0 / F64(period)
    torque = (if index == 0 { 1e-3 } else { -1e-3 }) / (frequency * half_step).sin()
    wave = Wave { period: 1ms * period, phase: -frequency * half_step }
    mission.environment.disturbances.push(Disturbance {
      torque: z_axis * torque,
      frame: :body,
      wave,
    })

    peak += torque * (1.0 - (frequency * half_step).cos()) / (frequency * 1.5)
  }

  (before, after) = first_step(mission, z_axis)
  expect after.time == mission.max_step and after.roll(mission).abs() <= peak.abs() * 1e-3 + 1e-15
  expect Leg.new(before, after, mission).worst_roll() >= peak.abs()
}

// One exposure of what the camera first sees, by a craft that starts with this roll.
fn rolling_mission(camera: Vector, roll: F64, max_roll: F64, length: Duration) -> Mission {
  attitude = Quat.from_rotation_vector(vec3(1.0, 2.0, 3.0))
  var mission =
    quiet_mission([Target { ..target_at(0s, length, attitude.rotate(camera)), max_roll }])
  mission.inertia = Inertia.new(Mat3.from_scale(vec3(2.2, 2.2, 2.2)))
  mission.camera = camera
  mission.initial_attitude = attitude
  mission.initial_rate = camera * roll
  mission
}

type Thousandths = Int where -3000 <= it <= 3000

test "a steady roll is within a limit that it's exactly at, and not one that's just under" (
  axis: GridPoint,
  roll: Thousandths,
) {
  (camera, rate) = (axis.vector().normalize() else return, F64(roll) / 1000.0)
  if roll == 0 { return }
  var mission = rolling_mission(camera, rate, max_roll: rate.abs(), length: 10s)
  mission.wheels = []
  expect verdicts(fly(mission, none)) == [:captured]
  mission.targets[0].max_roll = rate.abs() * (1.0 - 1e-10)
  expect verdicts(fly(mission, none)) == [:rolling]
}

test "rounding doesn't take a steady roll past its limit in a whole day" {
  camera = vec3(1.0, 2.0, -2.0) / 3.0
  var mission = rolling_mission(camera, 0.03, max_roll: 0.03, length: 24h)
  mission.wheels = []
  expect verdicts(fly(mission, none)) == [:captured]
}

test "a roll that starts exactly at its limit is within it, if the wheels then slow it" (
  axis: GridPoint,
  roll: Thousandths,
) {
  (camera, rate) = (axis.vector().normalize() else return, F64(roll) / 50_000.0)
  if roll == 0 { return }
  mission = rolling_mission(camera, rate, max_roll: rate.abs(), length: 5s)
  expect verdicts(fly(mission, none)) == [:captured]
}

// With no wheels, a torque of T sin(ωt) rolls the craft up to 2T / Iω and back.
test "a peak of roll is never missed, and its allowance is under 0.1%, wherever the steps fall" (
  period_ms: PeriodMs,
) {
  wave = Wave { period: 1ms * period_ms, phase: 0.0 }
  peak = 2.0 * 0.01 / (1.5 * tau / wave.period.float_seconds())
  target = target_at(0s, wave.period, z_axis)
  var mission = quiet_mission([
    Target { ..target, max_roll: peak * (1.0 - 1e-9) },
    Target { ..target, max_roll: peak * 1.001 },
  ])
  mission.wheels = []
  mission.environment.disturbances = [Disturbance { torque: z_axis * 0.01, frame: :body, wave }]
  expect verdicts(fly(mission, none)) is [:rolled(time), :captured]
    and wave.period * 4 / 10 < time <= wave.period / 2
}

const roll_file: Str = embed "../test/roll.json"
const roll_report: Str = embed "../test/roll_report.txt"

// Z is full at 200 s. The roll then grows by 0.0005 rad/s², and passes 0.5°/s after 17.45 s.
test "a picture that rolls too fast is missed, unless it has no limit" with scenarios {
  with_tool(() => {
    expect run_command("-", input: roll_file) == CommandResult { stdout: roll_report }
  })
}

test "a limit on roll changes nothing in a trace" with scenarios {
  with_tool(() => {
    unlimited = roll_file.replace(`, "max_roll_deg_s": 0.5`, "")
    expect unlimited != roll_file
    expect run_command("- --trace 1s", input: roll_file)
      == run_command("- --trace 1s", input: unlimited)
  })
}

test "roll is about the camera's axis, either way round, and pointing is blamed first"
    with scenarios {
  with_tool(() => {
    members = """
      "camera_axis": [2, 0, 0],
      "initial_rate_deg_s": [-2, 0, 0],
      "targets": [
        \{"name": "Tight", "start_s": 0, "exposure_s": 5, "direction": [1, 0, 0], "tolerance_deg": 0.1, "max_roll_deg_s": 1},
        \{"name": "Loose", "start_s": 0, "exposure_s": 5, "direction": [1, 0, 0], "tolerance_deg": 0.1, "max_roll_deg_s": 3},
        \{"name": "Aside", "start_s": 6, "exposure_s": 1, "direction": [0, 1, 0], "tolerance_deg": 0.1, "max_roll_deg_s": 1}
      ]
      """
    expect run_adrift(members) == adrift_report(1, [
      "Tight         0      5       0.1000         0.0000  missed: rolling at the start",
      "Loose         0      5       0.1000         0.0000  captured",
      "Aside         6      7       0.1000        90.0000  missed: off target at the start",
    ])
  })
}

test "a turn about another axis isn't roll" with scenarios {
  with_tool(() => {
    members = """
      "initial_rate_deg_s": [1, 0, 0],
      "targets": [
        \{"name": "Wide", "start_s": 0, "exposure_s": 10, "direction": [0, 0, 1], "tolerance_deg": 20, "max_roll_deg_s": 0.5}
      ]
      """
    expect run_adrift(members)
      == adrift_report(1, ["Wide          0     10      20.0000        10.0000  captured"])
  })
}

// The exposure is one step. The roll is 0.9110°/s at its ends, and 0.9119°/s in the middle.
test "a roll that peaks between two steps is missed" with scenarios {
  with_tool(() => {
    members = """
      "control": \{"bandwidth_rad_s": 0.1, "max_step_s": 0.25},
      "disturbances": [\{"torque_nm": [0, 0, 0.01], "frame": "body", "period_s": 10}],
      "targets": [
        \{"name": "Tight", "start_s": 4.9, "exposure_s": 0.2, "direction": [0, 0, 1], "tolerance_deg": 0.1, "max_roll_deg_s": 0.9115},
        \{"name": "Loose", "start_s": 4.9, "exposure_s": 0.2, "direction": [0, 0, 1], "tolerance_deg": 0.1, "max_roll_deg_s": 1.2}
      ]
      """
    expect run_adrift(members) == adrift_report(1, [
      "Tight       4.9    5.1       0.1000         0.0000  missed: rolling at the start",
      "Loose       4.9    5.1       0.1000         0.0000  captured",
    ])
  })
}

test "a limit on roll of zero is refused" with scenarios {
  with_tool(() => {
    members = """
      "targets": [
        \{"name": "Ahead", "start_s": 0, "exposure_s": 1, "direction": [0, 0, 1], "tolerance_deg": 0.1, "max_roll_deg_s": 0}
      ]
      """
    expect run_adrift(members) == refusal("targets[0].max_roll_deg_s must be from 1e-9 to 1e9")
  })
}
