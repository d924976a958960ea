// Generated craft that tumble through one step, for testing what's said to happen inside it.
import vectors { vec3 }
import extra/space { Mat3, Quat }
import ./body { Inertia, Step }
import ./craft { Craft }
import ./environment { Disturbance, Wave }
import ./geometry { Vector, z_axis, zero }
import ./mission { Mission }
import ./moment { Moment }
import ./samples { GridPoint, Small, filled, quiet_mission }

// Flies one step, as long as the craft allows, and returns its two ends.
pub fn first_step(mission: Mission, aim: Vector) -> (Moment, Moment) {
  var craft = Craft.new(mission, none)
  before = craft.moment()
  step = craft.longest_step(may_use_coils: false) else panic("it's slow")
  craft.advance(step, :direction(aim), may_use_coils: false)
  (before, craft.moment())
}

pub const substeps = 50

// Goes through the same step in short ones, and returns the craft at each of their ends.
pub fn short_steps(before: Moment, after: Moment, mission: Mission) -> List<Moment> {
  length = after.time - before.time
  var at = before, moments: List<Moment> = [before]
  for done in 1..=substeps {
    to = before.time + length * done / substeps
    fraction = (to - before.time).float_seconds() / length.float_seconds()
    stored = before.stored.mix(after.stored, fraction)
    step = Step { from: at.time, to, stored_before: at.stored, stored_after: stored, dipole: zero }
    motion = at.motion.after(step, mission.inertia, mission.environment)
    at = Moment { time: to, motion, stored }
    moments.push(at)
  }

  moments
}

pub type PeriodMs = Int where 40 <= it <= 5000
pub type Scale = Int where -4 <= it <= 0

// A vector of any direction, whose size may be anywhere in five powers of ten.
pub data Scaled { point: GridPoint, scale: Scale }

pub fn Scaled.vector(self) -> Vector { @point.vector() * F64(10.0).powi(@scale) }

pub data Push { torque: Scaled, is_inertial: Bool, period_ms: PeriodMs?, phase: Small }

pub data Tumble {
  is_skewed: Bool,
  camera: GridPoint,
  rate: Scaled,
  levels: [Small; 4]?,
  pushes: [Push; 2],
}

pub fn Tumble.mission(self) -> Mission {
  var mission = quiet_mission([])
  if @is_skewed {
    mission.inertia =
      Inertia.new(Mat3 { x: vec3(2.0, 0.2, -0.1), y: vec3(0.2, 2.5, 0.3), z: vec3(-0.1, 0.3, 0.9) })
  }

  mission.camera = @camera.vector().normalize() else z_axis
  mission.initial_attitude = Quat.from_rotation_vector(vec3(1.0, 2.0, 3.0))
  mission.initial_rate = @rate.vector()
  mission.max_step = 1h
  if @levels is some(levels) {
    for index, edit wheel in mission.wheels { wheel = filled(wheel, levels[index]) }
  } else {
    mission.wheels = []
  }

  mission.environment.disturbances = @pushes.map(push => Disturbance {
    torque: push.torque.vector(),
    frame: if push.is_inertial { :inertial } else { :body },
    wave: push.period_ms.map(period => Wave { period: 1ms * period, phase: F64(push.phase) }),
  })

  mission
}
