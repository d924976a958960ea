// One reaction wheel, and the only code that can command it.
import ./geometry { Vector }

pub type Positive = F64 where 1e-12 <= it <= 1e12

// `axis` is a unit vector in the body frame. Torque is in N·m, and momentum in N·m·s.
pub data WheelDesign {
  name: Text,
  axis: Vector,
  max_torque: Positive,
  max_momentum: Positive,
  initial_momentum: F64 = 0.0,
} where -max_momentum <= initial_momentum <= max_momentum

// `torque` is the latest command, which speeds the wheel up and turns the craft the other way.
// `peak_momentum` is the greatest size that its momentum has had.
pub type Wheel {
  pub readonly design: WheelDesign,
  pub readonly has_failed: Bool,
  pub readonly torque: F64,
  pub readonly momentum: F64,
  peak_momentum: F64,
}
  claim if @has_failed { @torque == 0.0 and @momentum == 0.0 }
  claim -@design.max_torque <= @torque <= @design.max_torque
  claim -@design.max_momentum <= @momentum <= @design.max_momentum

// A wheel that has failed has also stopped.
pub fn Wheel.new(design: WheelDesign, has_failed: Bool) -> Wheel {
  momentum = if has_failed { 0.0 } else { design.initial_momentum }
  Wheel { design, has_failed, torque: 0.0, momentum, peak_momentum: momentum.abs() }
}

// The most of its room that the wheel has used, from 0 to 1.
pub fn Wheel.peak_fullness(self) -> F64 { @peak_momentum / @design.max_momentum }

// Returns the least and the greatest torque that the wheel can keep up for this long.
pub fn Wheel.torque_range(self, seconds: Positive) -> (F64, F64) {
  (max_torque, max_momentum) = (@design.max_torque, @design.max_momentum)
  (
    ((-max_momentum - @momentum) / seconds).clamp(-max_torque, 0.0),
    ((max_momentum - @momentum) / seconds).clamp(0.0, max_torque),
  )
}

// Apart from rounding, the momentum has changed by just what the torque gives it in this time.
pub spec fn Wheel.follows(self, earlier: Wheel, seconds: F64) -> Bool {
  (@momentum - (earlier.momentum + @torque * seconds)).abs() <= 1e-14 * @design.max_momentum
}

// Applies as much of the torque as the wheel's limits allow.
pub fn Wheel.command(edit self, torque: F64, seconds: Positive) {
  proved require not @has_failed
  require torque.is_finite()
  claim @follows(old self, seconds)

  (low, high) = @torque_range(seconds)
  @torque = torque.clamp(low, high)
  proof stays_in_range(@momentum, @design.max_momentum, @torque, seconds)
  proof clamp_is_slight(@momentum + @torque * seconds, @design.max_momentum)

  // This clamp only takes up rounding.
  @momentum = (@momentum + @torque * seconds).clamp(-@design.max_momentum, @design.max_momentum)
  @peak_momentum = max(@peak_momentum, @momentum.abs())
}

// A torque from the wheel's range can only take it past its greatest momentum by rounding.
proof fn stays_in_range(momentum: F64, limit: Positive, torque: F64, seconds: Positive) {
  require -limit <= momentum <= limit, -1e12 <= torque <= 1e12
  require torque <= (limit - momentum) / seconds or torque <= 0.0
  require torque >= (-limit - momentum) / seconds or torque >= 0.0
  claim momentum + torque * seconds <= limit * (1.0 + 4e-15)
  claim momentum + torque * seconds >= -limit * (1.0 + 4e-15)

  prove (limit - momentum) / seconds * seconds <= (limit - momentum) + limit * 1e-15
  prove (-limit - momentum) / seconds * seconds >= (-limit - momentum) - limit * 1e-15
  prove if torque <= (limit - momentum) / seconds {
    torque * seconds <= (limit - momentum) + limit * 2e-15
  }

  prove if torque >= (-limit - momentum) / seconds {
    torque * seconds >= (-limit - momentum) - limit * 2e-15
  }
}

proof fn clamp_is_slight(momentum: F64, limit: Positive) {
  require -limit * (1.0 + 4e-15) <= momentum <= limit * (1.0 + 4e-15)
  claim (momentum.clamp(-limit, limit) - momentum).abs() <= 1e-14 * limit
}
