// Decides when a craft that's at rest on its target is left alone.
//
// Wheels with a dead axis, or with no room or torque to spare, can make an error grow by correcting
// it, since each turn moves some momentum to where they can't hold it. If nothing will disturb the
// craft, it's safer for them only to keep it from turning.
import ./geometry { Vector, zero }
import ./mission { Mission }
import ./moment { Moment }
import ./orbit { Subject }
import ./wheel_set { WheelSet }

// While the craft is aimed at one direction, it only ever moves down this list.
pub type Rest =
  | unsettled           // It hasn't come to rest on its aim, or something will disturb it.
  | settled(Vector)     // It came to rest on this direction, and is still steered.
  | left_alone(Vector)  // It came to rest there, and the wheels now only keep it from turning.

// Returns the state for a step of this length, in which the coils make this torque.
pub fn Rest.next(
  self,
  aim: Subject,
  now: Moment,
  mission: Mission,
  wheels: WheelSet,
  coil_torque: Vector,
  seconds: F64,
) -> Rest {
  :direction(direction) = aim else return :unsettled
  if self == :left_alone(direction) {
    self
  } else if self != :settled(direction) and not has_settled_on(direction, now, mission) {
    :unsettled
  } else if can_correct_safely(wheels, coil_torque, seconds) {
    :settled(direction)
  } else {
    :left_alone(direction)
  }
}

// A craft is at rest on its target if it's this near, in radians, and wouldn't go further in the
// time that it takes to settle. That's too little to show in a report.
const resting_angle = 1e-7

fn has_settled_on(direction: Vector, now: Moment, mission: Mission) -> Bool {
  mission.environment.disturbances.all(disturbance => disturbance.torque == zero)
    and (now.motion.to_body(direction) - mission.camera).length() <= resting_angle
    and now.rate(mission).length() <= resting_angle * mission.tuning.bandwidth
}

// The coils may take all of the torque that the wheels have, so being able to cancel them doesn't
// show that any is left for a correction. The wheels have to be able to make as much again.
const coil_headroom = 2.0

fn can_correct_safely(wheels: WheelSet, coil_torque: Vector, seconds: F64) -> Bool {
  wheels.makes_plainly(coil_torque * coil_headroom, seconds)
    and not wheels.any_could_be_full_after(seconds)
}
