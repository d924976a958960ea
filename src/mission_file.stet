// Reads a mission from JSON, checks it, and converts it to SI units.
import json { Json }
import time { Seconds }
import vectors { vec3 }
import extra/space { Mat3, Quat }
import ./body { Inertia }
import ./coils { Coils }
import ./control { Tuning }
import ./environment { Disturbance, Environment, Field, FieldSample, Frame, Wave }
import ./exposure { Target }
import ./geometry { Rotation, Vector }
import ./mission { Mission }
import ./orbit { Orbit, Spot, Subject }
import ./wheel { WheelDesign }

// These ranges are far wider than any craft needs, and keep all the arithmetic finite.
type Number = F64 where -1e9 <= it <= 1e9, "must be from -1e9 to 1e9"
type Amount = F64 where 0.0 <= it <= 1e9, "must be from 0 to 1e9"
type Limit = F64 where 1e-9 <= it <= 1e9, "must be from 1e-9 to 1e9"
type Instant = Seconds where 0s <= it <= 1_000_000_000s, "must be from 0 to 1e9"
type Length = Instant where it > 0s, "must be at least a microsecond"

// These are what a step of a millisecond can follow.
type StepLength = Instant where it >= 1ms, "must be at least 0.001"
type Period = Instant where it >= 40ms, "must be at least 0.04"
type Bandwidth = F64 where 1e-9 <= it <= 100.0, "must be from 1e-9 to 100"

// No file can give an infinity, so that means the limit was left out. An optional would take null.
type RollLimit = F64 where 1e-9 <= it <= 1e9 or it == F64.infinity(), "must be from 1e-9 to 1e9"

type UnloadTime = Instant where it >= 1s, "must be at least 1"
type Tolerance = F64 where 0.0 < it <= 180.0, "must be above 0 and at most 180"
type Altitude = F64 where 100.0 <= it <= 1e6, "must be from 100 to 1e6"
type Inclination = F64 where 0.0 <= it <= 180.0, "must be from 0 to 180"
type Angle = F64 where -360.0 <= it <= 360.0, "must be from -360 to 360"
type Latitude = F64 where -90.0 <= it <= 90.0, "must be from -90 to 90"
type Longitude = F64 where -180.0 <= it <= 180.0, "must be from -180 to 180"
type Elevation = F64 where 0.0 <= it <= 90.0, "must be from 0 to 90"
type Triple = [Number; 3]
type Direction = Triple where vector(it).normalize() is not none, "can't be zero"
type Name = Text where is_name(it), "can't be blank or hold control characters"

fn is_name(text: Str) -> Bool {
  not text.is_blank() and not text.chars.any(c => c.is_unsafe_to_print())
}

data MissionEntry {
  inertia_kg_m2: [Triple; 3],
  camera_axis: Direction = [0.0, 0.0, 1.0],
  wheels: List<WheelEntry>,
  coils: CoilsEntry,
  control: ControlEntry = ControlEntry {},
  initial_attitude: QuaternionEntry = QuaternionEntry { w: 1.0, x: 0.0, y: 0.0, z: 0.0 },
  initial_rate_deg_s: Triple = [0.0, 0.0, 0.0],
  disturbances: List<DisturbanceEntry> = [],
  field: FieldEntry,
  orbit: OrbitEntry?,
  targets: List<TargetEntry>,
}

data WheelEntry {
  name: Name,
  axis: Direction,
  max_torque_nm: Limit,
  max_momentum_nms: Limit,
  initial_momentum_nms: Number = 0.0,
}
  where -max_momentum_nms <= initial_momentum_nms <= max_momentum_nms,
    "has an initial momentum beyond its limit"

data CoilsEntry { max_dipole_am2: [Amount; 3], unload_time_s: UnloadTime = 300s }

data ControlEntry {
  bandwidth_rad_s: Bandwidth = 0.5,
  max_slew_deg_s: Limit? = none,
  max_step_s: StepLength = 100ms,
}

data QuaternionEntry { w: Number, x: Number, y: Number, z: Number }

data DisturbanceEntry { torque_nm: Triple, frame: Frame, period_s: Period?, phase_deg: Number? }
  where phase_deg is none or period_s is not none, "has a phase but no period"

data FieldEntry { samples: List<SampleEntry>, repeats: Bool = false }
data SampleEntry { time_s: Instant, nanotesla: Triple }

data OrbitEntry {
  altitude_km: Altitude,
  inclination_deg: Inclination,
  node_deg: Angle = 0.0,
  phase_deg: Angle = 0.0,
  greenwich_deg: Angle = 0.0,
}

data GroundEntry {
  latitude_deg: Latitude,
  longitude_deg: Longitude,
  min_elevation_deg: Elevation = 0.0,
}

data TargetEntry {
  name: Name,
  start_s: Instant,
  exposure_s: Length,
  direction: Direction?,
  ground: GroundEntry?,
  tolerance_deg: Tolerance,
  max_roll_deg_s: RollLimit = F64.infinity(),
  give_up: Bool = false,
}

MissionEntry is Json

// What's wrong with a file, and where, as in "wheels[2].axis" and "can't be zero".
pub data Invalid { place: Text, reason: Text }

pub fn read_mission(source: [u8]) -> Mission {
  claim if succeeds and result.orbit is none {
    every target in result.targets { target.subject is :direction(_) }
  }

  entry = json.decode_strict<MissionEntry>(source, accepts_non_finite: false) catch e {
    fail Invalid {
      place: if e.path.is_empty() { "the mission" } else { e.path },
      reason: "{e.reason}",
    }
  }

  check_names("wheels", entry.wheels.map(wheel => wheel.name))
  check_names("targets", entry.targets.map(target => target.name))
  var targets = List<Target>()
  for index, target in entry.targets {
    subject = target.subject(has_orbit: entry.orbit is not none) catch problem {
      fail Invalid { place: "targets[{index}]", reason: problem.message }
    }

    targets.push(target.convert(subject))
  }

  end = targets.map(target => target.end).max()
    else fail Invalid { place: "targets", reason: "can't be empty" }

  Mission {
    inertia: inertia_of(entry.inertia_kg_m2),
    camera: unit(entry.camera_axis),
    wheels: entry.wheels.map(wheel => wheel.convert()),
    coils: entry.coils.convert(),
    tuning: Tuning {
      bandwidth: entry.control.bandwidth_rad_s,
      max_slew_rate: entry.control.max_slew_deg_s.map(rate => rate.to_radians()),
    },
    initial_attitude: entry.initial_attitude.convert(),
    initial_rate: vector(entry.initial_rate_deg_s).map(rate => rate.to_radians()),
    environment: Environment {
      field: entry.field.convert(end),
      disturbances: entry.disturbances.map(disturbance => disturbance.convert()),
    },
    max_step: entry.control.max_step_s,
    orbit: entry.orbit?.convert(),
    targets,
  }
}

fn vector(parts: Triple) -> Vector { vec3(parts[0], parts[1], parts[2]) }

// The squares of tiny figures lose their digits, so the first pass may leave a length far from 1.
fn unit(direction: Direction) -> Vector {
  vector(direction).normalize()?.normalize() else panic("it's not zero")
}

fn check_names(list: Str, names: [Text]) {
  var seen = Set<Text>()
  for index, name in names {
    if seen.has(name) {
      fail Invalid { place: "{list}[{index}].name", reason: "is already taken" }
    }

    seen.add(name)
  }
}

fn inertia_of(rows: [Triple; 3]) -> Inertia {
  Inertia.new(Mat3 { x: vector(rows[0]), y: vector(rows[1]), z: vector(rows[2]) }) catch problem {
    fail Invalid { place: "inertia_kg_m2", reason: problem.message }
  }
}

fn WheelEntry.convert(self) -> WheelDesign {
  WheelDesign {
    name: @name,
    axis: unit(@axis),
    max_torque: @max_torque_nm,
    max_momentum: @max_momentum_nms,
    initial_momentum: @initial_momentum_nms,
  }
}

fn CoilsEntry.convert(self) -> Coils {
  [x, y, z] = @max_dipole_am2
  Coils { max_dipole: vec3<F64>(x, y, z), unload_time: @unload_time_s }
}

fn QuaternionEntry.convert(self) -> Rotation {
  parts: [F64; 4] = [@x, @y, @z, @w]
  Quat { parts }.normalize()?.normalize()  // It takes two passes, as in `unit`.
    else fail Invalid { place: "initial_attitude", reason: "can't be zero" }
}

fn DisturbanceEntry.convert(self) -> Disturbance {
  wave = @period_s.map(period => Wave { period, phase: (@phase_deg else 0.0).to_radians() })
  Disturbance { torque: vector(@torque_nm), frame: @frame, wave }
}

fn FieldEntry.convert(self, day_end: Duration) -> Field {
  samples = @samples.map(sample => FieldSample {
    time: sample.time_s,
    tesla: vector(sample.nanotesla) * 1e-9,
  })

  if samples.is_empty() or samples[0].time != 0s {
    fail Invalid { place: "field.samples", reason: "must begin at time 0" }
  }

  for index in 1..samples.size {
    if samples[index].time <= samples[index - 1].time {
      fail Invalid {
        place: "field.samples[{index}].time_s",
        reason: "must be after the one before",
      }
    }
  }

  field = Field { samples, repeats: @repeats }
  if not field.covers(day_end) {
    fail Invalid {
      place: "field.samples",
      reason: "must repeat, or reach the end of the last exposure at {day_end}",
    }
  }

  field
}

fn OrbitEntry.convert(self) -> Orbit {
  Orbit {
    altitude: @altitude_km,
    inclination: @inclination_deg.to_radians(),
    node: @node_deg.to_radians(),
    phase: @phase_deg.to_radians(),
    greenwich: @greenwich_deg.to_radians(),
  }
}

fn GroundEntry.convert(self) -> Spot {
  Spot {
    latitude: @latitude_deg.to_radians(),
    longitude: @longitude_deg.to_radians(),
    min_elevation: @min_elevation_deg.to_radians(),
  }
}

table SubjectProblem | message: Str {
  both               | "can't have both direction and ground"
  neither            | "needs either direction or ground"
  no_orbit           | "is on the ground, so the mission needs an orbit"
}

fn TargetEntry.subject(self, has_orbit: Bool) -> Subject {
  match (@direction, @ground) {
    (some(direction), none) => :direction(unit(direction))
    (none, some(ground)) if has_orbit => :ground(ground.convert())
    (none, some(_)) => fail SubjectProblem.no_orbit
    (some(_), some(_)) => fail SubjectProblem.both
    (none, none) => fail SubjectProblem.neither
  }
}

fn TargetEntry.convert(self, subject: Subject) -> Target {
  Target {
    name: @name,
    start: @start_s,
    end: @start_s + @exposure_s,
    subject,
    tolerance: @tolerance_deg.to_radians(),
    max_roll: if @max_roll_deg_s.is_finite() { @max_roll_deg_s.to_radians() } else { none },
    may_give_up: @give_up,
  }
}
