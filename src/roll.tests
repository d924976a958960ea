import math { tau }
import vectors { vec3 }
import extra/space { Mat3, Quat }
import ./body { Inertia, Step }
import ./craft { Craft }
import ./environment { Disturbance, Wave }
import ./geometry { x_axis, z_axis }
import ./samples { GridPoint, Small, quiet_mission }

// Flies one step, as long as the craft allows, and returns its two ends.
fn first_step(mission: Mission, aim: Vector) -> (Moment, Moment) {
  var craft = Craft.new(mission, none)
  before = craft.moment()
  step = craft.longest_step(may_use_coils: false) else panic("it's slow")
  craft.advance(step, :direction(aim), may_use_coils: false)
  (before, craft.moment())
}

const substeps = 50

// Goes through the same step in short ones, and returns the signed roll at each of their ends.
fn true_rolls(before: Moment, after: Moment, mission: Mission) -> List<F64> {
  length = after.time - before.time
  var at = before, rolls: List<F64> = [before.roll(mission)]
  for done in 1..=substeps {
    to = before.time + length * done / substeps
    fraction = (to - before.time).float_seconds() / length.float_seconds()
    stored = before.stored.mix(after.stored, fraction)
    step = Step { from: at.time, to, stored_before: at.stored, stored_after: stored, dipole: zero }
    motion = at.motion.after(step, mission.inertia, mission.environment)
    at = Moment { time: to, motion, stored }
    rolls.push(at.roll(mission))
  }

  rolls
}

fn Moment.roll(self, mission: Mission) -> F64 {
  @motion.rate(mission.inertia, @stored).dot(mission.camera)
}

type PeriodMs = Int where 40 <= it <= 5000
type Scale = Int where -4 <= it <= 0

// A vector of any direction, whose size may be anywhere in five powers of ten.
data Scaled { point: GridPoint, scale: Scale }

fn Scaled.vector(self) -> Vector { @point.vector() * F64(10.0).powi(@scale) }

data Push { torque: Scaled, is_inertial: Bool, period_ms: PeriodMs?, phase: Small }

data Tumble {
  is_skewed: Bool,
  camera: GridPoint,
  rate: Scaled,
  levels: [Small; 4]?,
  pushes: [Push; 2],
}

fn Tumble.mission(self) -> Mission {
  var mission = quiet_mission([])
  if @is_skewed {
    mission.inertia =
      Inertia.new(Mat3 { x: vec3(2.0, 0.2, -0.1), y: vec3(0.2, 2.5, 0.3), z: vec3(-0.1, 0.3, 0.9) })
  }

  mission.camera = @camera.vector().normalize() else z_axis
  mission.initial_attitude = Quat.from_rotation_vector(vec3(1.0, 2.0, 3.0))
  mission.initial_rate = @rate.vector()
  mission.max_step = 1h
  if @levels is some(levels) {
    for index, edit wheel in mission.wheels {
      wheel.initial_momentum = F64(levels[index]) / 3.0 * wheel.max_momentum
    }
  } else {
    mission.wheels = []
  }

  mission.environment.disturbances = @pushes.map(push => Disturbance {
    torque: push.torque.vector(),
    frame: if push.is_inertial { :inertial } else { :body },
    wave: push.period_ms.map(period => Wave { period: 1ms * period, phase: F64(push.phase) }),
  })

  mission
}

// A steady torque is added that takes away most of the roll's change over the step. That moves its
// peak away from the ends.
test "the worst roll is never under the true one, and is near it, however the craft tumbles" (
  tumble: Tumble,
) {
  var mission = tumble.mission()
  for _ in 0..3 {
    (before, after) = first_step(mission, x_axis)
    rolls = true_rolls(before, after, mission)
    truth = rolls.map(roll => roll.abs()).max() else panic("there are some")
    found = worst_roll(before, after, mission)

    // The long step doesn't end quite where the short ones do.
    seconds = (after.time - before.time).float_seconds()
    torque = math.sum_of(mission.environment.disturbances, push => push.torque.length())
      + math.sum_of(mission.wheels, wheel => wheel.max_torque)
    most_rate = (before.motion.momentum.length() + before.stored.length() + torque * seconds)
      / mission.inertia.least
    slack = (after.roll(mission) - rolls[substeps]).abs() + most_rate * 1e-13
    expect truth - slack <= found <= truth + most_rate * 0.02

    change = mission.camera * ((rolls[substeps] - rolls[0]) / seconds)
    steady = Disturbance { torque: -mission.inertia.matrix.apply(change), frame: :body }
    mission.environment.disturbances.push(steady)
  }
}

// Two waves cross zero in the middle of the step, and cancel at its ends. So the craft has no roll
// there, and no torque to show that it had any.
test "a roll that comes and goes within a step isn't missed" (periods_ms: [PeriodMs; 2]) {
  var mission = quiet_mission([])
  mission.wheels = []
  mission.max_step = 20us * min(periods_ms[0], periods_ms[1])
  half_step = mission.max_step.float_seconds() / 2.0
  var peak = 0.0
  for index, period in periods_ms {
    frequency = tau * 1000.0 / F64(period)
    torque = (if index == 0 { 1e-3 } else { -1e-3 }) / (frequency * half_step).sin()
    wave = Wave { period: 1ms * period, phase: -frequency * half_step }
    mission.environment.disturbances.push(Disturbance {
      torque: z_axis * torque,
      frame: :body,
      wave,
    })

    peak += torque * (1.0 - (frequency * half_step).cos()) / (frequency * 1.5)
  }

  (before, after) = first_step(mission, z_axis)
  expect after.time == mission.max_step and after.roll(mission).abs() <= peak.abs() * 1e-3 + 1e-15
  expect worst_roll(before, after, mission) >= peak.abs()
}
