// Chooses how long a step may be, so that the flight can follow the craft's motion.
import math
import ./geometry { zero }
import ./mission { Mission }
import ./moment { Moment }
import ./wheel_set { WheelSet }

// No turn, wobble or oscillation may get further than this in one step, in radians.
const most_phase = 0.2

// If the motion needs a shorter step than this, it's too fast to follow.
const least_step = 1ms

// Returns a step for motion at up to this many radians a second, or none if that's too fast.
fn step_for(frequency: F64, longest: Duration) -> Duration? {
  seconds = most_phase / frequency
  if seconds >= longest.float_seconds() { return longest }
  step = try Duration.from_float_seconds(seconds)
  if step >= least_step { step } else { none }
}

// The line to a spot may turn only this far in a step, so that its part of the allowance between
// steps is too small to show in a report.
const most_sweep = 0.02

// The longest step that suits the controller, the coils, the disturbances, the greatest
// acceleration and any spots on the ground.
fn steady_step(mission: Mission, wheel_set: WheelSet) -> Duration? {
  disturbances = mission.environment.disturbances
  torque = math.sum_of(wheel_set.working(), wheel => wheel.max_torque)
    + math.sum_of(disturbances, disturbance => disturbance.torque.length())
  var frequency = max(2.0 * mission.tuning.bandwidth, (torque / mission.inertia.least).sqrt())
  frequency = max(frequency, 1.0 / mission.coils.unload_time.float_seconds())
  for disturbance in disturbances { frequency = max(frequency, disturbance.frequency()) }
  if mission.orbit is some(orbit) and mission.targets.any(target => target.subject is :ground(_)) {
    frequency = max(frequency, orbit.sightline_pace() * (most_phase / most_sweep))
  }

  step_for(frequency, mission.max_step)
}

// What limits a step all through a flight.
pub type StepLimit { steady: Duration?, strongest_field: F64 }

pub fn StepLimit.new(mission: Mission, wheel_set: WheelSet) -> StepLimit {
  StepLimit {
    steady: steady_step(mission, wheel_set),
    strongest_field: mission.environment.field.strongest(),
  }
}

// Returns how long a step from this moment may be, or none if the craft moves too fast to follow.
pub fn StepLimit.longest(self, now: Moment, mission: Mission, may_use_coils: Bool) -> Duration? {
  // The dipole is held for the whole step, however the field grows meanwhile. One that's held back
  // makes no more torque than the wheels, which the steady step allows for.
  dipole = if may_use_coils {
    mission.coils.dipole(now.momentum(), now.field(mission))
  } else {
    zero
  }

  coil_torque = dipole.length() * @strongest_field
  longest = try step_for((coil_torque / mission.inertia.least).sqrt(), try @steady)
  step_for(now.motion.fastest_spin(mission.inertia, now.stored), longest)
    else step_for(spin_by_energy(now, mission), min(longest, least_step))
}

// A slender craft hasn't the energy to put all its momentum on its lightest axis. So it can still
// be followed in the least step, if this is slow enough.
fn spin_by_energy(now: Moment, mission: Mission) -> F64 {
  (rate, inertia) = (now.rate(mission), mission.inertia)
  (rate.dot(inertia.matrix.apply(rate)) / inertia.least).sqrt()
    + 2.0 * now.stored.length() / inertia.least
}
