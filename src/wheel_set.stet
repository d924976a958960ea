// Shares torque among the wheels that work.
import ./balance { Balance }
import ./geometry { Vector, zero }
import ./sharing { Share, settle }
import ./span { Span }
import ./wheel { Positive, Wheel, WheelDesign }

// `failed` is the position of the wheel that has failed, if one has. `span` and `balance` are those
// of the others.
pub type WheelSet {
  pub readonly wheels: List<Wheel>,
  pub readonly failed: Int?,
  pub readonly span: Span,
  balance: Balance,
}
  claim every index, wheel in @wheels { wheel.has_failed == (@failed == index) }

pub fn WheelSet.new(designs: [WheelDesign], failed: Int?) -> WheelSet {
  claim result.failed == failed and result.wheels.size == designs.size
  claim every index, design in designs { identical(result.wheels[index].design, design) }

  wheels = List.filled_by(designs.size, index => Wheel.new(designs[index], failed == index))
  axes = wheels.filter(wheel => not wheel.has_failed).map(wheel => wheel.design.axis)
  WheelSet { wheels, failed, span: Span.of(axes), balance: Balance.of(axes) }
}

pub fn WheelSet.working(self) -> List<WheelDesign> {
  @wheels.filter(wheel => not wheel.has_failed).map(wheel => wheel.design)
}

// The wheels' total momentum, in the body frame.
pub fn WheelSet.stored(self) -> Vector {
  var total = zero
  for wheel in @wheels { total += wheel.design.axis * wheel.momentum }
  total
}

// The time constant with which wheels stop spinning against each other.
const balancing_seconds = 60.0

// Commands the working wheels for this long, so that their stored momentum changes at the rate
// `torque`, or as near to it as their limits allow.
pub fn WheelSet.drive(edit self, torque: Vector, seconds: Positive) {
  claim @failed == old @failed and @wheels.size == old @wheels.size
  claim identical(@span, old @span)
  claim every index, wheel in old @wheels { identical(@wheels[index].design, wheel.design) }
  claim every index, wheel in old @wheels { @wheels[index].follows(wheel, seconds) }

  shares = @shares(torque, seconds)
  var next = 0
  for done, edit wheel in @wheels {
    invariant every index, earlier in old @wheels {
      if index < done {
        @wheels[index].follows(earlier, seconds)
      } else {
        identical(@wheels[index], earlier)
      }
    }

    if wheel.has_failed { continue }
    wheel.command(shares[next].command, seconds)
    next += 1
  }
}

// Returns the part of this torque that `drive` would leave unmade.
pub fn WheelSet.shortfall(self, torque: Vector, seconds: Positive) -> Vector {
  var missing = torque
  for share in @shares(torque, seconds) { missing -= share.axis * share.command }
  missing
}

// Whether the wheels can make this torque for this long, with none standing in for another. That's
// never so if they have a dead axis.
pub fn WheelSet.makes_plainly(self, torque: Vector, seconds: Positive) -> Bool {
  @span.dead_axes.is_empty() and @wheels.all(wheel => {
    share = @span.share(wheel.design.axis, torque)
    wheel.has_failed
      or (share.abs() <= wheel.design.max_torque
        and (wheel.momentum + share * seconds).abs() <= wheel.design.max_momentum)
  })
}

// Returns the most torque along this unit vector that the wheels can keep up for this long.
pub fn WheelSet.most_torque(self, direction: Vector, seconds: Positive) -> F64 {
  var total = 0.0
  for wheel in @wheels {
    if wheel.has_failed { continue }
    (low, high) = wheel.torque_range(seconds)
    lean = wheel.design.axis.dot(direction)
    total += max(lean * low, lean * high)
  }

  total
}

// Whether any working wheel could be full after this long at its greatest torque.
pub fn WheelSet.any_could_be_full_after(self, seconds: Positive) -> Bool {
  @wheels.any(
    wheel => not wheel.has_failed
      and wheel.momentum.abs() + wheel.design.max_torque * seconds > wheel.design.max_momentum
  )
}

// Returns a share for each working wheel.
fn WheelSet.shares(self, torque: Vector, seconds: Positive) -> List<Share> {
  opposed = @balance.opposed(@wheels.filter_map(wheel => if wheel.has_failed {
    none
  } else {
    wheel.momentum
  }))

  var shares = List<Share>()
  for wheel in @wheels {
    if wheel.has_failed { continue }
    axis = wheel.design.axis
    (low, high) = wheel.torque_range(seconds)
    change = @span.share(axis, torque) - opposed[shares.size] / max(balancing_seconds, seconds)
    shares.push(Share { axis, low, high, change })
  }

  settle(edit shares, @span, torque)
  shares
}
