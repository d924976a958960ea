// Shares torque among the wheels that work.
import ./geometry { Vector, zero }
import ./span { Span }
import ./wheel { Positive, Wheel, WheelDesign }

// `span` is that of the wheels that work.
pub type WheelSet { pub readonly wheels: List<Wheel>, pub readonly span: Span }

// `failed` is the position of the wheel that has failed, if one has.
pub fn WheelSet.new(designs: [WheelDesign], failed: Int?) -> WheelSet {
  wheels = List.filled_by(designs.size, index => Wheel.new(designs[index], failed == index))
  axes = wheels.filter(wheel => not wheel.has_failed).map(wheel => wheel.design.axis)
  WheelSet { wheels, span: Span.of(axes) }
}

pub fn WheelSet.working(self) -> List<WheelDesign> {
  @wheels.filter(wheel => not wheel.has_failed).map(wheel => wheel.design)
}

// The wheels' total momentum, in the body frame.
pub fn WheelSet.stored(self) -> Vector {
  var total = zero
  for wheel in @wheels { total += wheel.design.axis * wheel.momentum }
  total
}

// Commands the working wheels for this long, so that their stored momentum changes at the rate
// `torque`, or as near to it as their limits allow.
pub fn WheelSet.drive(edit self, torque: Vector, seconds: Positive) {
  commands = @share(torque, seconds)
  for index, edit wheel in @wheels {
    if not wheel.has_failed { wheel.command(commands[index], seconds) }
  }
}

// Four or more wheels can spin against each other, which stores nothing and uses up their room.
// This is the time constant with which they stop doing so.
const balancing_seconds = 60.0

// A wheel that hasn't reached a limit yet, and the change to its command that's being tried.
data FreeWheel { index: Size, axis: Vector, low: F64, high: F64, change: F64 }

// Returns a command for each wheel. All the commands grow together toward their shares. When one
// reaches a limit it stays there, and what's still missing is shared among the others.
fn WheelSet.share(self, torque: Vector, seconds: Positive) -> List<F64> {
  stored = @stored()
  var free = List<FreeWheel>()
  for index, wheel in @wheels {
    if wheel.has_failed { continue }
    axis = wheel.design.axis
    (low, high) = wheel.torque_range(seconds)
    imbalance = wheel.momentum - @span.share(axis, stored)
    change = @span.share(axis, torque) - imbalance / balancing_seconds
    free.push(FreeWheel { index, axis, low, high, change })
  }

  var commands = List.filled(@wheels.size, 0.0), missing = torque
  while free.find_min_by(wheel => wheel.fraction_that_fits(commands[wheel.index]))
      is some(tightest) {
    fraction = free[tightest].fraction_that_fits(commands[free[tightest].index])
    for wheel in free {
      commands[wheel.index] += wheel.change * fraction
      missing -= wheel.axis * (wheel.change * fraction)
    }

    if fraction == 1.0 { break }
    _ = free.remove(tightest)
    span = Span.of(free.map(wheel => wheel.axis))
    for edit wheel in free { wheel.change = span.share(wheel.axis, missing) }
  }

  commands
}

// How much of the change can be added to the command, from 0 to 1.
fn FreeWheel.fraction_that_fits(self, command: F64) -> F64 {
  room = max(if @change > 0.0 { @high - command } else { command - @low }, 0.0)
  if @change.abs() <= room { 1.0 } else { room / @change.abs() }
}
