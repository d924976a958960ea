// A wobble with no torque on it. test/wobble.sh also flies two for half a day.
import math
import extra/space { Quat }
import ./craft { Craft }
import ./geometry { principal_axes, z_axis, zero }
import ./mission { Mission }
import ./samples { GridPoint, Shape, quiet_mission, wheel_on }
import ./wheel { WheelDesign }

table Pace | turns_a_second: F64 {
  slow     | 0.003
  easy     | 0.03
  fast     | 1.0
  wild     | 30.0
}

// A craft with no torque on it. It spins about `axis`, or near that if it's `nudged`. It may carry
// momentum in a wheel that's too weak to make any torque.
data FreeSpin {
  shape: Shape,
  facing: GridPoint,
  pace: Pace,
  axis: GridPoint,
  nudged: GridPoint?,
  stored: GridPoint?,
  takes_long_steps: Bool,
}

fn FreeSpin.mission(self) -> Mission {
  var mission = Mission { ..quiet_mission([]), inertia: @shape.inertia(), wheels: [] }
  mission.initial_attitude = Quat.from_rotation_vector(@facing.vector())
  axis = match @nudged {
    some(nudge) =>
      principal_axes(mission.inertia.matrix)[@axis.x.abs() % 3].axis + nudge.vector() * 1e-3
    none => @axis.vector()
  }

  mission.initial_rate = axis.normalize_or_zero() * (@pace.turns_a_second * math.tau)
  if @stored is some(stored) and stored.vector() != zero {
    momentum = 0.2 * mission.inertia.least
    mission.wheels = [
      WheelDesign {
        ..wheel_on("", stored.vector()),
        max_torque: 1e-12,
        max_momentum: 1.0,
        initial_momentum: momentum,
      },
    ]
  }

  if @takes_long_steps { (mission.max_step, mission.tuning.bandwidth) = (1h, 1e-3) }
  mission
}

fn Craft.energy(self) -> F64 { @rate().dot(@mission.inertia.matrix.apply(@rate())) / 2.0 }

// The momentum can't change, so it's the energy that sets a wobble's size. The torque that swings
// the momentum round in the body is what a radian more of wobble would cost.
test "with no torque, no wobble changes at a pace of a part in 1,000 a day" (spin: FreeSpin) {
  mission = spin.mission()
  var craft = Craft.new(mission, none), swing = 0.0
  (energy, scale) = (craft.energy(), craft.rate().length() * craft.motion.momentum.length())
  if scale == 0.0 { return }
  for _ in 0..1000 {
    step = craft.longest_step() else {
      expect spin.pace is :wild
      return
    }

    craft.advance(craft.time + step, :direction(z_axis), may_use_coils: false)
    swing = max(swing, craft.rate().cross(craft.moment().momentum()).length())
  }

  seconds = craft.time.float_seconds()
  fastest = craft.motion.fastest_spin(mission.inertia, craft.wheel_set.stored())
  wheels_work = 1e-12 * F64(mission.wheels.size) * fastest * seconds
  allowed = 1e-3 * (seconds / 86_400.0) * swing * (swing / scale)
  expect (craft.energy() - energy).abs() <= allowed + wheels_work + 1e-12 * energy
}
