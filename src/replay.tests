// Replays the commands of a whole flight in a separate model of the craft, which is what the
// report's promises are about. The model takes Euler's equations in the body frame, with the
// attitude as a matrix, by the midpoint method in much shorter steps. It reads the mission's
// figures, and calls none of the program's code.
import math { tau }
import vectors { vec3 }
import extra/space { Mat3, Quat }
import ./body { Inertia }
import ./environment { Disturbance, Field, FieldSample, Wave }
import ./exposure { Exposure, Target }
import ./flight { Flight, fly, fly_watched }
import ./geometry { Matrix, Vector, x_axis, y_axis, z_axis, zero }
import ./globe { craft_position, spot_position, view_margin }
import ./mission { Mission }
import ./orbit { Subject }
import ./samples { FailedWheel, GridPoint, Pass, Small, filled, is_near, quiet_mission, target_at }

// `frame` has the body's axes in the inertial frame. `wheels` has each wheel's momentum.
data Model { seconds: F64, frame: Matrix, rate: Vector, wheels: List<F64> }

// What the actuators were told to do during one step.
data Commands { torques: List<F64>, dipole: Vector }

fn Model.start(mission: Mission, failed: Int?) -> Model {
  Model {
    seconds: 0.0,
    frame: Mat3.from_quat(mission.initial_attitude),
    rate: mission.initial_rate,
    wheels: List.filled_by(mission.wheels.size, index => if failed == index {
      0.0
    } else {
      mission.wheels[index].initial_momentum
    }),
  }
}

fn along_axes(mission: Mission, amounts: [F64]) -> Vector {
  var total = zero
  for index, amount in amounts { total += mission.wheels[index].axis * amount }
  total
}

// In the body frame.
fn Model.momentum(self, mission: Mission) -> Vector {
  mission.inertia.matrix.apply(@rate) + along_axes(mission, @wheels)
}

// In the body frame. The missions here have two field samples.
fn Model.outside_torque(self, mission: Mission, dipole: Vector) -> Vector {
  to_body = @frame.transpose()
  [first, last] = mission.environment.field.samples else panic("there are two")
  field = first.tesla + (last.tesla - first.tesla) * (@seconds / last.time.float_seconds())
  var total = dipole.cross(to_body.apply(field))
  for push in mission.environment.disturbances {
    scale = push.wave.map(wave => (tau * @seconds / wave.period.float_seconds() + wave.phase).sin())
      else 1.0
    total += (if push.frame is :body { push.torque } else { to_body.apply(push.torque) }) * scale
  }

  total
}

// Moves on by `dt` seconds, at the rates of change that hold in the state `at`.
fn Model.moved(self, at: Model, dt: F64, mission: Mission, commands: Commands) -> Model {
  torque = at.outside_torque(mission, commands.dipole)
    - along_axes(mission, commands.torques)
    - at.rate.cross(at.momentum(mission))
  inverse = mission.inertia.matrix.inverse() else panic("it has one")
  spin = Mat3 { x: at.rate.cross(x_axis), y: at.rate.cross(y_axis), z: at.rate.cross(z_axis) }
  Model {
    seconds: @seconds + dt,
    frame: @frame + at.frame.times(spin) * dt,
    rate: @rate + inverse.apply(torque) * dt,
    wheels: List.filled_by(@wheels.size, index => @wheels[index] + commands.torques[index] * dt),
  }
}

fn Model.error(self, mission: Mission, subject: Subject) -> F64 {
  target = match subject {
    :direction(direction) => direction
    :ground(spot) => {
      orbit = mission.orbit else panic("a spot needs one")
      spot_position(orbit, spot, @seconds) - craft_position(orbit, @seconds)
    }
  }

  camera = @frame.apply(mission.camera)
  camera.cross(target).length().atan2(camera.dot(target))
}

fn Model.roll(self, mission: Mission) -> F64 { @rate.dot(mission.camera).abs() }

type Tenths = Int where 0 <= it <= 50

// `toward` is how far the target is from where the camera starts, in hundredths of a radian.
// `max_roll` is in tenths of that a second. If the day has a pass, a shot may be of its spot
// instead.
data Shot {
  start: Tenths,
  length: Tenths,
  toward: GridPoint,
  is_of_spot: Bool,
  max_roll: RollLimit?,
  may_give_up: Bool,
}

type RollLimit = Int where 1 <= it <= 10

// `levels` are in thirds of each wheel's greatest momentum, so wheels are often full.
data Day {
  camera: GridPoint,
  turned: GridPoint,
  rate: GridPoint,
  levels: [Small; 4],
  steady_push: GridPoint,
  wavy_push: GridPoint,
  field: [GridPoint; 2],
  shots: [Shot; 3],
  pass: Pass?,
}

fn Day.mission(self) -> Mission {
  var mission = quiet_mission([])
  mission.inertia =
    Inertia.new(Mat3 { x: vec3(2.0, 0.2, -0.1), y: vec3(0.2, 2.5, 0.3), z: vec3(-0.1, 0.3, 1.5) })
  mission.camera = @camera.vector().normalize() else x_axis
  mission.initial_attitude = Quat.from_rotation_vector(@turned.vector())
  mission.initial_rate = @rate.vector() * 0.003
  for index, edit wheel in mission.wheels { wheel = filled(wheel, @levels[index]) }

  mission.coils.max_dipole = vec3(10.0, 20.0, 30.0)
  mission.environment.field = Field {
    samples: [
      FieldSample { time: 0s, tesla: @field[0].vector() * 1e-5 },
      FieldSample { time: 20s, tesla: @field[1].vector() * 1e-5 },
    ],
    repeats: false,
  }

  wave = Wave { period: 4s, phase: 1.0 }
  mission.environment.disturbances = [
    Disturbance { torque: @steady_push.vector() * 3e-4, frame: :inertial },
    Disturbance { torque: @wavy_push.vector() * 1e-3, frame: :body, wave },
  ]

  // The camera starts on the spot, which from a low orbit runs away faster than it can follow.
  if @pass is some(pass) {
    mission.orbit = pass.orbit()
    turn = Quat.rotation_between(
      mission.initial_attitude.rotate(mission.camera),
      spot_position(pass.orbit(), pass.spot(), 0.0) - craft_position(pass.orbit(), 0.0),
    ) else panic("neither is zero")
    mission.initial_attitude = turn.times(mission.initial_attitude)
  }

  ahead = mission.initial_attitude.rotate(mission.camera)
  mission.targets = @shots.map(shot => {
    start = 101ms * shot.start
    direction = (ahead + shot.toward.vector() * 0.01).normalize() else panic("it's near 1")
    Target {
      ..target_at(start, start + 97ms * shot.length + 1us, direction),
      subject: if shot.is_of_spot and @pass is some(pass) {
        :ground(pass.spot())
      } else {
        :direction(direction)
      },
      tolerance: 0.03,
      max_roll: shot.max_roll.map(limit => F64(limit) * 0.001),
      may_give_up: shot.may_give_up,
    }
  })

  mission
}

fn never_giving_up(mission: Mission) -> Mission {
  Mission {
    ..mission,
    targets: mission.targets.map(target => Target { ..target, may_give_up: false }),
  }
}

const substeps = 20

// The model's own error is well under this, in radians and in N·m·s.
const slack = 1e-6

// A worst error may be too high by 2% and 0.001°.
fn most_shown(true_error: F64) -> F64 { true_error * 1.02 + F64(0.001).to_radians() }

// The allowance for a peak of roll is well under this, in radians a second.
const roll_allowance = 1e-5

// `rolls` has the model's roll in each short step of the exposure, with the start of the flight's
// own step. No step before the miss broke the limit, and if the roll is blamed, that step's did.
fn expect_roll_judged(exposure: Exposure, rolls: [(Duration, F64)]) {
  limit = exposure.target.max_roll else F64.infinity()
  (missed_at, blames_roll) = match exposure.verdict() {
    :captured => (exposure.target.end, false)
    :late => (exposure.target.start, false)
    :drifted(time) => (time, false)
    :rolling => (exposure.target.start, true)
    :rolled(time) => (time, true)
    :not_flown => panic("these flights don't stop")
    :hidden | :left_view(_) => return  // The view is blamed, whatever the roll.
  }

  expect rolls.all(((from, roll)) => from >= missed_at or roll <= limit + slack)
  if blames_roll {
    expect rolls.any(((from, roll)) => from == missed_at and roll > limit - roll_allowance)
  }
}

// `ends` has the time at which each picture ends or is given up.
fn next_target(targets: [Target], ends: [Duration], now: Duration) -> Int? {
  List
    .filled_by(targets.size, index => index)
    .filter(index => now < ends[index])
    .min_by(index => (targets[index].start, index))
}

test "a flight's commands, replayed in a separate model, keep every promise" (
  day: Day,
  failed: FailedWheel?,
) {
  mission = day.mission()
  ends = fly(mission, failed).exposures.map(exposure => exposure.watched_until)
  var model = Model.start(mission, failed), from = 0s, served: Int? = none
  var true_worst = mission.targets.map(_ => 0.0)
  var true_rolls = mission.targets.map(_ => List<(Duration, F64)>())
  var true_margins = mission.targets.map(_ => F64.infinity())
  var true_peaks = model.wheels.map(momentum => momentum.abs())
  flight = fly_watched(mission, failed, (craft, stretch) => {
    served = next_target(mission.targets, ends, from) else served
    expect served == stretch.aim

    commands = Commands {
      torques: craft.wheel_set.wheels.map(wheel => wheel.torque),
      dipole: craft.dipole,
    }

    dt = (craft.time - from).float_seconds() / F64(substeps)
    for _ in 0..substeps {
      next = model.moved(model.moved(model, dt / 2.0, mission, commands), dt, mission, commands)
      for index, target in mission.targets {
        if craft.time <= target.start or target.end <= from { continue }
        if mission.orbit is some(orbit) {
          for seconds in [model.seconds, next.seconds] {
            true_margins[index] =
              min(true_margins[index], view_margin(orbit, target.subject, seconds))
          }
        }

        if ends[index] <= from { continue }
        expect commands.dipole == zero
        error = max(model.error(mission, target.subject), next.error(mission, target.subject))
        roll = max(model.roll(mission), next.roll(mission))
        true_worst[index] = max(true_worst[index], error)
        true_rolls[index].push((from, roll))
        is_lost =
          error > target.tolerance + slack or roll > (target.max_roll else F64.infinity()) + slack
        if is_lost and target.may_give_up { expect ends[index] == craft.time }
      }

      model = next
    }

    for index, wheel in mission.wheels {
      if failed == index { expect commands.torques[index] == 0.0 }
      expect commands.torques[index].abs() <= wheel.max_torque
      expect model.wheels[index].abs() <= wheel.max_momentum + 1e-12
      true_peaks[index] = max(true_peaks[index], model.wheels[index].abs())
    }

    expect is_near(craft.motion.momentum, model.frame.apply(model.momentum(mission)), slack)
    expect is_near(craft.rate(), model.rate, slack)
    for axis in [x_axis, y_axis] {
      expect is_near(craft.motion.attitude.rotate(axis), model.frame.apply(axis), slack)
    }

    from = craft.time
  })

  expect mission.targets.map(target => target.end).max() == from

  for index, exposure in flight.exposures {
    expect true_worst[index] - slack <= exposure.worst_error <= most_shown(true_worst[index])
    if flight.has_captured(index) {
      expect true_worst[index] <= exposure.target.tolerance + slack
    }

    if ends[index] != exposure.target.end {
      expect exposure.target.may_give_up and not flight.has_captured(index)
      limit = exposure.target.max_roll else F64.infinity()
      expect most_shown(true_worst[index]) > exposure.target.tolerance
        or true_rolls[index].any(((_, roll)) => roll > limit - roll_allowance)
    }

    if exposure.verdict() is :hidden | :left_view(_) {
      expect true_margins[index] < slack
    } else {
      expect true_margins[index] >= 0.0
    }

    expect_roll_judged(exposure, true_rolls[index])
  }

  for index, wheel in mission.wheels {
    expect flight.peak_fullness[index].is_near(true_peaks[index] / wheel.max_momentum, 1e-9)
  }

  expect flight.final_stored.is_near(along_axes(mission, model.wheels).length(), 1e-9)
}

test "with no giving up, limits on roll change nothing but verdicts, and only ever to a miss" (
  day: Day,
  failed: FailedWheel?,
) {
  var mission = never_giving_up(day.mission())
  limited = fly(mission, failed)
  for edit target in mission.targets { target.max_roll = none }
  free = fly(mission, failed)
  expect limited.peak_fullness == free.peak_fullness and limited.final_stored == free.final_stored
  for index, exposure in limited.exposures {
    expect exposure.worst_error == free.exposures[index].worst_error
    if exposure.verdict() is not (:rolling | :rolled(_)) {
      expect exposure.verdict() == free.exposures[index].verdict()
    }
  }
}

test "an orbit changes nothing in a flight to directions, but the verdicts of those out of view" (
  day: Day,
  pass: Pass,
  failed: FailedWheel?,
) {
  mission = Day { ..day, pass: none }.mission()
  (free, orbiting) = (fly(mission, failed), fly(Mission { ..mission, orbit: pass.orbit() }, failed))
  expect orbiting.peak_fullness == free.peak_fullness and orbiting.final_stored == free.final_stored
  for index, exposure in orbiting.exposures {
    expect exposure.worst_error == free.exposures[index].worst_error
    if exposure.verdict() is not (:hidden | :left_view(_)) {
      expect exposure.verdict() == free.exposures[index].verdict()
    }
  }
}

// What a trace would show of a step.
data Logged { time: Duration, aim: Size, exposing: List<Size>, rate: Vector, dipole: Vector }

fn fly_logged(mission: Mission, failed: Int?) -> (Flight, List<Logged>) {
  var log = List<Logged>()
  flight = fly_watched(mission, failed, (craft, stretch) => log.push(Logged {
    time: craft.time,
    aim: stretch.aim,
    exposing: stretch.exposing,
    rate: craft.rate(),
    dipole: craft.dipole,
  }))

  (flight, log)
}

test "giving a picture up is like cutting it short by hand, but for the view and the day's end" (
  day: Day,
  failed: FailedWheel?,
) {
  (flight, log) = fly_logged(day.mission(), failed)
  var cut = never_giving_up(day.mission())
  for index, edit target in cut.targets { target.end = flight.exposures[index].watched_until }
  (by_hand, hand_log) = fly_logged(cut, failed)
  expect log[..hand_log.size] == hand_log
  expect log[hand_log.size..].all(step => step.exposing.is_empty())
  for index, exposure in flight.exposures {
    expect exposure.worst_error == by_hand.exposures[index].worst_error
    if exposure.verdict() is not (:hidden | :left_view(_)) {
      expect exposure.verdict() == by_hand.exposures[index].verdict()
    }
  }
}

test "leave to give up changes nothing if it's only for pictures that break no limit" (
  day: Day,
  failed: FailedWheel?,
) {
  var mission = never_giving_up(day.mission())
  (plain, plain_log) = fly_logged(mission, failed)
  for index, edit target in mission.targets {
    target.may_give_up = plain.exposures[index].first_miss is none
  }

  (flight, log) = fly_logged(mission, failed)
  expect log == plain_log
  for index, exposure in flight.exposures {
    expect exposure.worst_error == plain.exposures[index].worst_error
    expect exposure.verdict() == plain.exposures[index].verdict()
  }
}
