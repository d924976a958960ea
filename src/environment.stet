// What the craft meets in orbit: the magnetic field, and torques that nobody asked for.
import math { tau }
import ./geometry { Rotation, Vector, is_exactly, zero }

// The field at one time, in the inertial frame.
pub data FieldSample { time: Duration, tesla: Vector }

// A table that repeats starts again at its last time. A single sample is a steady field.
pub data Field { samples: List<FieldSample>, repeats: Bool }
  where samples.size > 0 and samples[0].time == 0s, "the table must begin at 0 s",
    every i in 1..samples.size { samples[i - 1].time < samples[i].time }, "its times must rise"

// Whether the table gives the field from 0 until this time.
pub fn Field.covers(self, time: Duration) -> Bool {
  @repeats or @samples.size == 1 or time <= @last().time
}

// In tesla. Between two samples, the field is never stronger than at the stronger one.
pub fn Field.strongest(self) -> F64 {
  @samples.map(sample => sample.tesla.length()).max() else panic("there's a sample")
}

fn Field.last(self) -> FieldSample { @samples[@samples.size - 1] }

pub fn Field.at(self, time: Duration) -> Vector {
  require time >= 0s, @covers(time)

  if @samples.size == 1 { return @last().tesla }
  in_table = if @repeats { time % @last().time } else { time }
  next = 1 + @samples[1..].partition_point(sample => sample.time < in_table)
  (before, after) = (@samples[next - 1], @samples[next])
  fraction = (in_table - before.time).float_seconds() / (after.time - before.time).float_seconds()
  before.tesla.mix(after.tesla, fraction)
}

// By Simpson's rule, which is how a step's torque is added up too.
pub fn Field.mean(self, from: Duration, to: Duration) -> Vector {
  (@at(from) + @at(from + (to - from) / 2) * 4.0 + @at(to)) / 6.0
}

pub type Frame = body | inertial

// Scales a torque by sin(2π t / period + phase).
pub data Wave { period: Duration, phase: F64 } where period > 0s

// A torque that's fixed in one frame. Without a wave, it's steady.
pub data Disturbance { torque: Vector, frame: Frame, wave: Wave? = none }

// In radians a second, and 0 if it's steady.
pub fn Disturbance.frequency(self) -> F64 {
  wave = @wave else return 0.0
  tau / wave.period.float_seconds()
}

// Returns the torque in the inertial frame.
pub fn Disturbance.at(self, time: Duration, attitude: Rotation) -> Vector {
  peak = match @frame {
    :body => attitude.rotate(@torque)
    :inertial => @torque
  }

  wave = @wave else return peak
  peak * (tau * time.float_seconds() / wave.period.float_seconds() + wave.phase).sin_full_range()
}

pub data Environment { field: Field, disturbances: List<Disturbance> }

// Returns all the torque from outside, in the inertial frame. `dipole` is the craft's own magnetic
// moment, in its body frame.
pub fn Environment.torque(self, time: Duration, attitude: Rotation, dipole: Vector) -> Vector {
  claim if @disturbances.is_empty() and dipole == zero { is_exactly(result, zero) }

  prove if dipole == zero { is_exactly(attitude.rotate(dipole), zero) }
  var total = attitude.rotate(dipole).cross(@field.at(time))
  prove if dipole == zero { is_exactly(total, zero) }
  for disturbance in @disturbances { total += disturbance.at(time, attitude) }
  total
}
