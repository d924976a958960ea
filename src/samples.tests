// Values, generated and fixed, and helpers that several modules' tests use.
import vectors { vec3 }
import extra/space { Mat3, Quat }
import ./body { Inertia }
import ./coils { Coils }
import ./control { Tuning }
import ./environment { Environment, Field, FieldSample }
import ./exposure { Target, Verdict }
import ./flight { Flight }
import ./geometry { Vector, outer_square, x_axis, y_axis, z_axis, zero }
import ./mission { Mission }
import ./mission_file { read_mission }
import ./orbit { Orbit, Spot }
import ./wheel { WheelDesign }

pub type Small = Int where -3 <= it <= 3

// Whole coordinates are often parallel or in one plane, and exact arithmetic can tell when.
pub data GridPoint { x: Small, y: Small, z: Small }

pub fn GridPoint.vector(self) -> Vector { vec3(F64(@x), F64(@y), F64(@z)) }

pub fn is_near(a: Vector, b: Vector, tolerance: F64) -> Bool { (a - b).length() <= tolerance }

pub type Exponent = Int where -9 <= it <= 9

pub fn ten_to(power: Int) -> F64 { F64(10.0).powi(power) }

// How far a body's mass is spread along one of its principal axes, in kg·m².
pub table Spread | moment: F64 {
  full           | 1.0
  near           | 0.999
  half           | 0.5
  thin           | 0.1
  sliver         | 0.002
}

// A body of any shape, from a sphere to a rod or a plate. It's mounted by the rotation vector
// `turned`.
pub data Shape { spreads: [Spread; 2], turned: GridPoint }

pub fn Shape.inertia(self) -> Inertia {
  turn = Quat.from_rotation_vector(@turned.vector())
  (x, y, z) = (1.0, @spreads[0].moment, @spreads[1].moment)
  matrix = outer_square(turn.rotate(x_axis)) * (y + z)
    + outer_square(turn.rotate(y_axis)) * (x + z)
    + outer_square(turn.rotate(z_axis)) * (x + y)
  Inertia.new(matrix) catch _ { panic("it's a real body") }
}

// A wheel of 0.01 N·m and 0.2 N·m·s.
pub fn wheel_on(name: Str, axis: Vector) -> WheelDesign {
  WheelDesign {
    name,
    axis: axis.normalize() else panic("it's not zero"),
    max_torque: 0.01,
    max_momentum: 0.2,
  }
}

// `level` is in thirds of the wheel's greatest momentum, so a drawn wheel is often full.
pub fn filled(wheel: WheelDesign, level: Small) -> WheelDesign {
  WheelDesign { ..wheel, initial_momentum: F64(level) / 3.0 * wheel.max_momentum }
}

// A way to draw a wheel's axis.
pub trait Axis { direction(self) -> Vector? }

pub GridPoint is Axis {
  fn direction(self) -> Vector? { @vector().normalize() }
}

// An axis that's nearly in the plane of x and y. `lean` is out of it, in thousandths of a radian.
pub data FlatAxis { x: Small, y: Small, lean: Lean }
pub type Lean = Int where -20 <= it <= 20

pub FlatAxis is Axis {
  fn direction(self) -> Vector? {
    (try vec3(F64(@x), F64(@y), 0.0).normalize()) + z_axis * (F64(@lean) * 0.001)
  }
}

pub type AnyAxis = flat(FlatAxis) | free(GridPoint)

pub AnyAxis is Axis {
  fn direction(self) -> Vector? {
    match self {
      :flat(axis) => axis.direction()
      :free(axis) => axis.direction()
    }
  }
}

pub data SampleWheel<A: Axis> { axis: A, level: Small }

// `turned` is the rotation vector by which the wheel is mounted.
pub fn SampleWheel.design(self, turned: Vector = zero) -> WheelDesign? {
  filled(wheel_on("", Quat.from_rotation_vector(turned).rotate(try @axis.direction())), @level)
}

pub fn three_wheels() -> List<WheelDesign> {
  [wheel_on("X", x_axis), wheel_on("Y", y_axis), wheel_on("Z", z_axis)]
}

pub fn four_wheels() -> List<WheelDesign> { three_wheels() + [wheel_on("S", vec3(1.0, 1.0, 1.0))] }

// The position of one of four wheels.
pub type FailedWheel = Int where 0 <= it <= 3

// A craft at rest with four wheels and no coils, whose camera looks along z. Nothing disturbs it.
pub fn quiet_mission(targets: [Target]) -> Mission {
  field = Field { samples: [FieldSample { time: 0s, tesla: y_axis * 3e-5 }], repeats: false }
  Mission {
    inertia: Inertia.new(Mat3.from_scale(vec3(2.0, 2.5, 1.5))) catch _ {
      panic("it's a real body")
    },
    camera: z_axis,
    wheels: four_wheels(),
    coils: Coils { max_dipole: zero, unload_time: 100s },
    tuning: Tuning { bandwidth: 0.5 },
    initial_attitude: Quat.identity(),
    initial_rate: zero,
    environment: Environment { field, disturbances: [] },
    max_step: 100ms,
    targets: copy targets,
  }
}

// A target whose tolerance is a tenth of a degree.
pub fn target_at(start: Duration, end: Duration, direction: Vector) -> Target {
  Target { name: "T", start, end, subject: :direction(direction), tolerance: F64(0.1).to_radians() }
}

pub fn target_on(start: Duration, end: Duration, spot: Spot) -> Target {
  Target { ..target_at(start, end, z_axis), subject: :ground(spot) }
}

pub fn giving_up(target: Target) -> Target { Target { ..target, may_give_up: true } }

pub fn verdicts(flight: Flight) -> List<Verdict> {
  flight.exposures.map(exposure => exposure.verdict())
}

pub const equatorial = Orbit { altitude: 500.0, inclination: 0.0 }
pub const low_orbit = Orbit { altitude: 500.0, inclination: 1.7 }

pub table Height | altitude: F64 {
  lowest         | 100.0
  low            | 500.0
  medium         | 20_000.0
  stationary     | 35_786.0
  highest        | 1e6
}

pub type Inclination = Int where 0 <= it <= 180
pub type Degrees = Int where -360 <= it <= 360

// Any orbit, and a spot that's `north` and `east` degrees from below the craft at time 0.
pub data Pass {
  height: Height,
  inclination: Inclination,
  node: Degrees,
  phase: Degrees,
  greenwich: Degrees,
  north: Small,
  east: Small,
}

pub fn radians(degrees: Int) -> F64 { F64(degrees).to_radians() }

pub fn Pass.orbit(self) -> Orbit {
  Orbit {
    altitude: @height.altitude,
    inclination: radians(@inclination),
    node: radians(@node),
    phase: radians(@phase),
    greenwich: radians(@greenwich),
  }
}

pub fn Pass.spot(self) -> Spot {
  below = spot_below(@orbit(), 0s)
  Spot {
    latitude: (below.latitude + radians(@north)).clamp(radians(-90), radians(90)),
    longitude: below.longitude + radians(@east),
  }
}

pub fn spot_below(orbit: Orbit, time: Duration) -> Spot {
  up = orbit.heading(time).up
  Spot {
    latitude: up.z.atan2(up.x.hypot(up.y)),
    longitude: up.y.atan2(up.x) - orbit.greenwich - 7.292115e-5 * time.float_seconds(),
  }
}

pub const example_day: Str = embed "../examples/day.json"

// The example day's inertia and field, with a wheel of its size along each body axis. The craft is
// at rest on its one target, with no coils or disturbances.
pub fn three_wheel_day(start: Duration, end: Duration, stored: F64) -> Mission {
  day = read_mission(example_day)
  var mission = Mission { ..quiet_mission([target_at(start, end, z_axis)]), inertia: day.inertia }
  mission.environment.field = day.environment.field
  mission.wheels = three_wheels().map(wheel => WheelDesign {
    ..wheel,
    max_torque: 0.02,
    max_momentum: 0.4,
    initial_momentum: stored,
  })

  mission
}

// The same craft as a sphere with coils, which have ten minutes to shed momentum.
pub fn sphere_with_coils(stored: F64) -> Mission {
  Mission {
    ..three_wheel_day(600s, 610s, stored),
    inertia: Inertia.new(Mat3.from_scale(vec3(2.0, 2.0, 2.0))),
    coils: Coils { max_dipole: vec3(5.0, 5.0, 5.0), unload_time: 300s },
  }
}

// Three wheels, a target that's straight ahead, and one that takes a turn about y.
pub const small_file = """
  \{
    "inertia_kg_m2": [[2, 0, 0], [0, 2.5, 0], [0, 0, 1.5]],
    "wheels": [
      \{"name": "X", "axis": [2, 0, 0], "max_torque_nm": 0.01, "max_momentum_nms": 0.2},
      \{"name": "Y", "axis": [0, 1, 0], "max_torque_nm": 0.02, "max_momentum_nms": 0.1},
      \{"name": "Z", "axis": [0, 0, 1], "max_torque_nm": 0.01, "max_momentum_nms": 0.2}
    ],
    "coils": \{"max_dipole_am2": [1, 2, 3]},
    "field": \{"samples": [
      \{"time_s": 0, "nanotesla": [0, 30000, 0]},
      \{"time_s": 110.5, "nanotesla": [0, 30000, 1000]}
    ]},
    "targets": [
      \{"name": "Ahead", "start_s": 0, "exposure_s": 5, "direction": [0, 0, 1], "tolerance_deg": 0.1},
      \{"name": "Abeam", "start_s": 100, "exposure_s": 10.5, "direction": [3, 0, 0], "tolerance_deg": 0.5}
    ]
  }
  """

// A steady torque fills wheel X during an exposure, unless the spare wheel works.
pub const drift_file: Str = embed "../test/drift.json"
