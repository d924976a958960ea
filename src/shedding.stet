// Chooses what the coils do during a step. They hold back any torque that the wheels couldn't
// cancel while keeping the craft steady. All vectors are in the body frame.
import ./body { Inertia }
import ./bounds { Bound }
import ./coils { Coils }
import ./envelope { Envelope }
import ./geometry { Vector, without, zero }
import ./mission { Mission }
import ./moment { Moment }
import ./wheel_set { WheelSet }

// The dipole is held for the whole step, and `torque` is its mean.
pub data Shedding { dipole: Vector = zero, torque: Vector = zero }

pub fn Shedding.until(
  to: Duration,
  start: Moment,
  mission: Mission,
  wheels: WheelSet,
  envelope: Envelope,
) -> Shedding {
  now = Situation {
    inertia: mission.inertia,
    rate: start.rate(mission),
    momentum: start.momentum(),
    field: start.field(mission),
    mean_field: start.motion.to_body(mission.environment.field.mean(start.time, to)),
    seconds: (to - start.time).float_seconds(),
  }

  dipole = shedding_dipole(mission.coils, now, wheels, envelope)
  Shedding { dipole, torque: dipole.cross(now.mean_field) }
}

// `momentum` is the total for the body and its wheels. `field` is as the step begins, and
// `mean_field` is what the dipole pushes against until it ends.
data Situation {
  inertia: Inertia,
  rate: Vector,
  momentum: Vector,
  field: Vector,
  mean_field: Vector,
  seconds: F64,
}

// The body's own momentum.
fn Situation.turning(self) -> Vector { @inertia.matrix.apply(@rate) }

fn shedding_dipole(coils: Coils, now: Situation, wheels: WheelSet, envelope: Envelope) -> Vector {
  free = coils.dipole(now.momentum, now.field)
  if free == zero
      or now.has_ample_room(free.cross(now.mean_field), wheels, envelope)
      or not now.is_held(coils, wheels, envelope) {
    return free
  }

  held = coils.dipole_within(
    now.torque_bounds(wheels, envelope),
    now.momentum,
    now.field,
    now.mean_field,
  )

  // Wheels that are nearly in one plane don't make all that the bounds allow.
  torque = without(wheels.span.dead_axes, held.cross(now.mean_field))
  rounding = 1e-8 * held.length() * now.mean_field.length()
  if wheels.shortfall(torque, now.seconds).length() <= rounding { held } else { zero }
}

// This is quick, and nearly always true of a craft with no dead axis.
fn Situation.has_ample_room(self, torque: Vector, wheels: WheelSet, envelope: Envelope) -> Bool {
  wheels.makes_plainly(torque, @seconds) and envelope.overflow(@momentum + torque * @seconds) == 0.0
}

// A craft is rolling or tumbling if its wheels can't take up this much, as a part of what they
// store.
const most_stray = 0.01

// Whether the wheels have the craft in hand, even if they're turning it. They could stop it, and
// sooner than the coils would.
fn Situation.is_held(self, coils: Coils, wheels: WheelSet, envelope: Envelope) -> Bool {
  about_dead_axes = @turning() - without(wheels.span.dead_axes, @turning())
  max(about_dead_axes.length(), envelope.overflow(@momentum))
      <= most_stray * wheels.stored().length()
    and envelope.multiple(@turning() / coils.unload_time.float_seconds()) >= 1.0
}

// About a dead axis, a torque may only slow the craft. It has to oppose both the momentum and the
// rate, or it could feed a wobble.
fn Situation.torque_bounds(self, wheels: WheelSet, envelope: Envelope) -> List<Bound> {
  var bounds = List<Bound>()
  for dead in wheels.span.dead_axes {
    for normal in [dead, -dead] {
      to_stop = min(-normal.dot(@turning()), -normal.dot(@rate) * @inertia.least)
      bounds.push(Bound { normal, most: max(to_stop, 0.0) / @seconds })
    }
  }

  bounds + envelope.bounds(wheels, @momentum, @seconds)
}
