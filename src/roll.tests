// The limit on roll.
import math { tau }
import ./environment { Disturbance, Wave }
import ./geometry { x_axis, z_axis }
import ./measure { Leg }
import ./mission { Mission }
import ./moment { Moment }
import ./samples { quiet_mission }
import ./tumbles { PeriodMs, Tumble, first_step, short_steps, substeps }

fn Moment.roll(self, mission: Mission) -> F64 {
  @motion.rate(mission.inertia, @stored).dot(mission.camera)
}

// A steady torque is added that takes away most of the roll's change over the step. That moves its
// peak away from the ends.
test "the worst roll is never under the true one, and is near it, however the craft tumbles" (
  tumble: Tumble,
) {
  var mission = tumble.mission()
  for _ in 0..3 {
    (before, after) = first_step(mission, x_axis)
    rolls = short_steps(before, after, mission).map(moment => moment.roll(mission))
    truth = rolls.map(roll => roll.abs()).max() else panic("there are some")
    found = Leg.new(before, after, mission).worst_roll()

    // The long step doesn't end quite where the short ones do.
    seconds = (after.time - before.time).float_seconds()
    torque = math.sum_of(mission.environment.disturbances, push => push.torque.length())
      + math.sum_of(mission.wheels, wheel => wheel.max_torque)
    most_rate = (before.motion.momentum.length() + before.stored.length() + torque * seconds)
      / mission.inertia.least
    slack = (after.roll(mission) - rolls[substeps]).abs() + most_rate * 1e-13
    expect truth - slack <= found <= truth + most_rate * 0.02

    change = mission.camera * ((rolls[substeps] - rolls[0]) / seconds)
    steady = Disturbance { torque: -mission.inertia.matrix.apply(change), frame: :body }
    mission.environment.disturbances.push(steady)
  }
}

// Two waves cross zero in the middle of the step, and cancel at its ends. So the craft has no roll
// there, and no torque to show that it had any.
test "a roll that comes and goes within a step isn't missed" (periods_ms: [PeriodMs; 2]) {
  var mission = quiet_mission([])
  mission.wheels = []
  mission.max_step = 20us * min(periods_ms[0], periods_ms[1])
  half_step = mission.max_step.float_seconds() / 2.0
  var peak = 0.0
  for index, period in periods_ms {
    frequency = tau * 1000.0 / F64(period)
    torque = (if index == 0 { 1e-3 } else { -1e-3 }) / (frequency * half_step).sin()
    wave = Wave { period: 1ms * period, phase: -frequency * half_step }
    mission.environment.disturbances.push(Disturbance {
      torque: z_axis * torque,
      frame: :body,
      wave,
    })

    peak += torque * (1.0 - (frequency * half_step).cos()) / (frequency * 1.5)
  }

  (before, after) = first_step(mission, z_axis)
  expect after.time == mission.max_step and after.roll(mission).abs() <= peak.abs() * 1e-3 + 1e-15
  expect Leg.new(before, after, mission).worst_roll() >= peak.abs()
}
