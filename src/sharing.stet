// Finds wheel commands whose total is as near as their limits allow to a wanted torque. This is
// bounded least squares, by the active-set method.
import ./geometry { Vector }
import ./span { Span }

// One wheel's part. `change` is what's being tried as an addition to `command`. A share is pinned
// while it's held at `low` or `high`.
pub data Share {
  axis: Vector,
  low: F64,
  high: F64,
  change: F64,
  command: F64 = 0.0,
  is_pinned: Bool = false,
}

// The commands start at zero, and their changes add up to the best total if there were no limits.
// `span` is that of all the shares' axes.
pub fn settle(edit shares: [Share], span: Span, torque: Vector) {
  var missing = torque

  // Each round gets nearer, and a few are enough. The limit keeps rounding from causing a cycle.
  for _ in 0..3 * shares.size {
    apply_changes(edit shares, span, edit missing)
    best = shares.find_max_by(share => share.gain_if_freed(missing)) else return
    if shares[best].gain_if_freed(missing) <= torque.length() * negligible { return }
    shares[best].is_pinned = false
    share_out(edit shares, span, missing)
  }
}

// A shortfall that's under this part of the torque is only rounding.
const negligible = 1e-9

// Moves all the commands together. When one reaches a limit it's pinned there, and what's still
// missing is shared among the others.
fn apply_changes(edit shares: [Share], span: Span, edit missing: Vector) {
  while shares.find_min_by(share => share.fraction_that_fits()) is some(tightest) {
    fraction = shares[tightest].fraction_that_fits()
    for edit share in shares {
      share.command += share.change * fraction
      missing -= share.axis * (share.change * fraction)
    }

    if fraction == 1.0 { return }
    edit pinned = shares[tightest]
    pinned.command = if pinned.change > 0.0 { pinned.high } else { pinned.low }
    pinned.is_pinned = true
    share_out(edit shares, span, missing)
  }
}

fn share_out(edit shares: [Share], span: Span, missing: Vector) {
  free = span.of_stand_ins(shares.filter(share => not share.is_pinned).map(share => share.axis))
  for edit share in shares {
    share.change = if share.is_pinned { 0.0 } else { free.share(share.axis, missing) }
  }
}

// How much of the change can be added to the command, from 0 to 1.
fn Share.fraction_that_fits(self) -> F64 {
  room = max(if @change > 0.0 { @high - @command } else { @command - @low }, 0.0)
  if @change.abs() <= room { 1.0 } else { room / @change.abs() }
}

// How much of the missing torque a pinned wheel could supply by leaving its limit.
fn Share.gain_if_freed(self, missing: Vector) -> F64 {
  pull = @axis.dot(missing)
  has_room = if pull > 0.0 { @command < @high } else { @command > @low }
  if @is_pinned and has_room { pull.abs() } else { 0.0 }
}
