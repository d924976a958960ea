// The craft in flight: its controller, wheels and body, taken forward a step at a time.
import ./authority { Authority, Demand }
import ./body { Motion, Step }
import ./control { Controller, Sweep }
import ./geometry { Vector, zero }
import ./mission { Mission }
import ./moment { Moment, View }
import ./orbit { Subject }
import ./resting { Rest }
import ./shedding { Shedding }
import ./step_length { StepLimit }
import ./wheel_set { WheelSet }

pub type Craft {
  pub readonly mission: read Mission,
  controller: Controller,
  step_limit: StepLimit,
  pub readonly time: Duration,
  pub readonly motion: Motion,
  pub readonly wheel_set: WheelSet,
  pub readonly dipole: Vector = zero,  // What the coils made during the latest step.
  pub readonly rest: Rest = :unsettled,
}
  // So the limits that each wheel keeps to are the mission's.
  claim @wheel_set.wheels.size == @mission.wheels.size
  claim every index, design in @mission.wheels {
    identical(@wheel_set.wheels[index].design, design)
  }

pub fn Craft.new(mission: Mission, failed: Int?) -> Craft {
  // The craft starts with no momentum but its body's and that of the wheels that it really has.
  claim identical(
    result.motion,
    Motion.new(
      mission.inertia,
      mission.initial_attitude,
      mission.initial_rate,
      result.wheel_set.stored(),
    ),
  )

  wheel_set = WheelSet.new(mission.wheels, failed)
  controller = Controller {
    tuning: mission.tuning,
    inertia: mission.inertia,
    camera: mission.camera,
    authority: Authority.new(wheel_set, mission.inertia, mission.camera),
  }

  motion =
    Motion.new(mission.inertia, mission.initial_attitude, mission.initial_rate, wheel_set.stored())
  Craft {
    mission,
    controller,
    step_limit: StepLimit.new(mission, wheel_set),
    time: 0s,
    motion,
    wheel_set,
  }
}

// In the body frame.
pub fn Craft.rate(self) -> Vector { @motion.rate(@mission.inertia, @wheel_set.stored()) }

// Returns how long the next step may be, or none if the craft moves too fast to follow.
pub fn Craft.longest_step(self, may_use_coils: Bool = true) -> Duration? {
  @step_limit.longest(@moment(), @mission, may_use_coils)
}

// Flies until this time, steering the camera toward a subject.
pub fn Craft.advance(edit self, to: Duration, aim: Subject, may_use_coils: Bool) {
  require to > @time
  claim @time == to and @wheel_set.failed == old @wheel_set.failed
  claim identical(@mission, old @mission)
  claim identical(@wheel_set.span, old @wheel_set.span)
  claim may_use_coils or @dipole == zero

  // No wheel gains or loses momentum but by its torque, for as long as the step lasts.
  claim every index, wheel in (old @wheel_set).wheels {
    @wheel_set.wheels[index].follows(wheel, (to - old @time).float_seconds())
  }

  // The body is moved by just what the wheels and the coils are shown to have done.
  claim any Motion.after(motion, step, inertia, environment) returned moved {
    identical(motion, old @motion)
      and identical(moved, @motion)
      and step.from == old @time
      and step.to == to
      and identical(step.stored_before, (old @wheel_set).stored())
      and identical(step.stored_after, @wheel_set.stored())
      and identical(step.dipole, @dipole)
      and identical(inertia, @mission.inertia)
      and identical(environment, @mission.environment)
  }

  (now, seconds) = (@moment(), (to - @time).float_seconds())
  shedding = if may_use_coils {
    Shedding.until(to, now, @mission, @wheel_set, @controller.authority.envelope)
  } else {
    Shedding {}
  }

  @dipole = shedding.dipole
  @rest = @rest.next(aim, now, @mission, @wheel_set, shedding.torque, seconds)

  // The wheels cancel the coils' torque, which is how they slow down while the craft holds still.
  torque = if @rest is :left_alone(_) {
    @controller.damping_torque(@rate()) - shedding.torque
  } else {
    @controller.authority.fit(@demand(aim, now, to), shedding.torque, @wheel_set, seconds)
  }

  @wheel_set.drive(-torque, seconds)
  step = Step {
    from: @time,
    to,
    stored_before: now.stored,
    stored_after: @wheel_set.stored(),
    dipole: @dipole,
  }

  @motion = @motion.after(step, @mission.inertia, @mission.environment)
  @time = to
}

// Returns the torque to hold until this time, to turn the camera to its aim and keep it there.
fn Craft.demand(self, aim: Subject, now: Moment, to: Duration) -> Demand {
  (rate, momentum) = (now.rate(@mission), now.momentum())
  match aim {
    :direction(direction) => @controller.demand(@motion.to_body(direction), rate, momentum)
    :ground(spot) => {
      (line, next) = (@mission.sightline(spot, @time), @mission.sightline(spot, to))
      seconds = (to - @time).float_seconds()
      sweep = Sweep {
        rate: @motion.to_body(line.rate()),
        acceleration: @motion.to_body(next.rate() - line.rate()) / seconds,
        seconds,
      }

      @controller.following_demand(@motion.to_body(line.direction), sweep, rate, momentum)
    }
  }
}

pub fn Craft.moment(self) -> Moment {
  Moment { time: @time, motion: @motion, stored: @wheel_set.stored() }
}

pub fn Craft.view(self) -> View { @moment().view(@mission) }
