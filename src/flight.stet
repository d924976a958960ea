// One run through the day's targets, with all wheels working or with one failed.
import math
import extra/space { angle_between }
import ./craft { Craft }
import ./exposure { Exposure, Target }
import ./geometry { Vector, zero }
import ./measure { Leg }
import ./mission { Mission }
import ./schedule { Schedule, Stretch }
import ./visibility { stays_clear }
import ./wheel_set { WheelSet }

pub data Flight {
  failed: Int?,               // The position of the wheel that has failed.
  dead_axes: List<Vector>,    // The body axes that the wheels can't turn the craft about.
  exposures: List<Exposure>,  // One for each target, in the mission's order.
  peak_fullness: List<F64>,   // One for each wheel.
  final_stored: F64,          // The size of the wheels' total momentum at the end.
  stopped_at: Duration?,      // When the craft became too fast to follow, if it did.
}

// Each target has exactly one exposure, which gives its verdict, and there are no others.
pub spec fn Flight.judges_each(self, targets: [Target]) -> Bool {
  @exposures.size == targets.size
    and every index, target in targets { identical(@exposures[index].target, target) }
}

pub fn fly(mission: Mission, failed: Int?) -> Flight {
  fly_watched(mission, failed, (_, _) => {})
}

// Calls `watch` after each step.
pub fn fly_watched<E>(mission: Mission, failed: Int?, watch: fn(Craft, Stretch) fails E) -> Flight {
  claim if succeeds { result.failed == failed }
  claim if succeeds { result.judges_each(mission.targets) }
  claim if succeeds {
    identical(result.dead_axes, WheelSet.new(mission.wheels, failed).span.dead_axes)
  }

  claim before fly_step(craft, _, targets, _, _) {
    identical(craft.mission, mission)
      and identical(targets, mission.targets)
      and craft.wheel_set.failed == failed
  }

  claim before fly_step(craft, schedule, _, stretch, _) {
    is_next(stretch.aim, schedule.exposures, craft.time)
  }

  // The view is the same in every flight, whatever failed, and even if the flight stopped.
  claim if succeeds { has_views_of(result.exposures, mission) }

  // No picture is promised if there's a moment of it when its target may have been out of view.
  claim if succeeds and mission.orbit is some(orbit) {
    every index, target in mission.targets {
      if result.exposures[index].verdict() is :captured {
        stays_clear(orbit, target.subject, target.start, target.end)
      }
    }
  }

  // Unless the flight stops, every exposure is watched to its end, or given up.
  claim if succeeds and result.stopped_at is none {
    every exposure in result.exposures {
      exposure.watched_until == exposure.target.end or exposure.is_given_up()
    }
  }

  // No picture is cut short without leave, or while it could still be captured.
  claim if succeeds and result.stopped_at is none {
    every index, target in mission.targets {
      if result.exposures[index].watched_until < target.end {
        target.may_give_up
          and result.exposures[index].first_miss is not none
          and result.exposures[index].verdict() is not :captured
      }
    }
  }

  // It only stops for want of a step that can follow the craft.
  claim if succeeds and result.stopped_at is not none { Craft.longest_step returned none }

  // The claims about a step cover all that the craft does, and all that's recorded.
  claim never uses Craft.advance except [fly_step]
  claim never uses Exposure.record except [fly_step]

  var craft = Craft.new(mission, failed), schedule = Schedule.new(mission)
  var stretch = schedule.next_stretch(craft.time, last_aim: 0)
  while craft.time < schedule.day_end {
    invariant watched_up_to(schedule.exposures, mission.targets, craft.time)
    invariant has_views_of(schedule.exposures, mission)
    invariant stretch.lists_exposures(schedule.windows, craft.time)
    invariant stretch.aims_at_next(schedule.windows, craft.time)

    step = craft.longest_step(may_use_coils: stretch.exposing.is_empty()) else break
    to = min(craft.time + step, stretch.end)
    fly_step(edit craft, edit schedule, mission.targets, stretch, to)
    watch(craft, stretch)
    if schedule.has_ended(stretch, craft.time) {
      stretch = schedule.next_stretch(craft.time, last_aim: stretch.aim)
    }
  }

  Flight {
    failed: craft.wheel_set.failed,
    dead_axes: craft.wheel_set.span.dead_axes,
    exposures: schedule.exposures,
    peak_fullness: craft.wheel_set.wheels.map(wheel => wheel.peak_fullness()),
    final_stored: craft.wheel_set.stored().length(),
    stopped_at: if craft.time < schedule.day_end { craft.time } else { none },
  }
}

// Each target has an exposure, which has been watched for just as much of its window as has gone
// by.
spec fn watched_up_to(exposures: [Exposure], targets: [Target], now: Duration) -> Bool {
  exposures.size == targets.size and every index, target in targets {
    identical(exposures[index].target, target)
      and exposures[index].watched_until
        == max(target.start, min(now, exposures[index].window().end))
  }
}

spec fn is_unfinished(exposure: Exposure, now: Duration) -> Bool {
  now < exposure.target.end and not exposure.is_given_up()
}

// If any picture is unfinished, `aim` is the one of those that starts first, or is listed first.
spec fn is_next(aim: Size, exposures: [Exposure], now: Duration) -> Bool {
  every index, exposure in exposures {
    if is_unfinished(exposure, now) {
      exposures.get(aim) is some(served)
        and is_unfinished(served, now)
        and (served.target.start, aim) <= (exposure.target.start, index)
    }
  }
}

spec fn has_views_of(exposures: [Exposure], mission: Mission) -> Bool {
  exposures.size == mission.targets.size and every index, target in mission.targets {
    exposures[index].visibility == target.visibility(mission.orbit)
  }
}

// This goes by the craft's attitude, and not by its view, so that a slip there can't hide. No angle
// is above pi, but the prover doesn't know that.
spec fn is_on_target(craft: Craft, target: Target) -> Bool {
  camera = craft.motion.attitude.rotate(craft.mission.camera)
  direction = craft.mission.direction_to(target.subject, craft.time)
  min(angle_between(camera, direction), math.pi) <= target.tolerance
}

// Likewise, this goes by the craft's own rate and the target's own limit. It allows a part in 1e12
// for rounding.
spec fn is_within_roll(craft: Craft, target: Target) -> Bool {
  limit = target.max_roll else return true
  craft.rate().dot(craft.mission.camera).abs() <= limit * 1.000_000_000_001
}

fn fly_step(
  edit craft: Craft,
  edit schedule: Schedule,
  targets: [Target],
  stretch: Stretch,
  to: Duration,
) {
  require craft.time < to <= stretch.end
  proved require stretch.lists_exposures(schedule.windows, craft.time)
  proved require watched_up_to(schedule.exposures, targets, craft.time)
  claim craft.time == to and watched_up_to(schedule.exposures, targets, to)
  claim every index, exposure in (old schedule).exposures {
    schedule.exposures[index].visibility == exposure.visibility
  }

  // Only giving a picture up changes its window.
  claim every index, window in (old schedule).windows {
    schedule.windows[index] == window
      or (stretch.exposing.has(index) and schedule.exposures[index].is_given_up())
  }

  // A picture that's been given up, or isn't being taken, stays just as it was.
  claim every index, exposure in (old schedule).exposures {
    if exposure.is_given_up() or not stretch.exposing.has(index) {
      identical(schedule.exposures[index], exposure)
    }
  }

  // Any other is lost for good if the camera is off its target as a step of it begins or ends.
  claim every index, target in targets {
    if schedule.exposures[index].worst_error <= target.tolerance {
      (old schedule).exposures[index].worst_error <= target.tolerance
        and if target.start < to
            and is_unfinished((old schedule).exposures[index], old craft.time) {
              is_on_target(old craft, target) and is_on_target(craft, target)
            }
    }
  }

  // So it is if the craft rolls faster than the target allows.
  claim every index, target in targets {
    if schedule.exposures[index].first_miss is none {
      (old schedule).exposures[index].first_miss is none
        and if target.start < to and old craft.time < target.end {
          is_within_roll(old craft, target) and is_within_roll(craft, target)
        }
    }
  }

  // The coils are off during any step that overlaps any exposure, unless that was already given up.
  claim every index, target in targets {
    if target.start < to and old craft.time < target.end {
      craft.dipole == zero or (old schedule).exposures[index].is_given_up()
    }
  }

  // In any other step, they're free to shed momentum.
  claim before Craft.advance(_, _, _, may_use_coils) {
    may_use_coils or any exposure in (old schedule).exposures {
      exposure.target.start < to and is_unfinished(exposure, old craft.time)
    }
  }

  prove if stretch.exposing.first() is some(index) {
    schedule.exposures[index].target.start < to
      and is_unfinished(schedule.exposures[index], craft.time)
  }

  before = craft.moment()
  craft.advance(to, aim: targets[stretch.aim].subject, may_use_coils: stretch.exposing.is_empty())
  if stretch.exposing.is_empty() { return }
  leg = Leg.new(before, craft.moment(), craft.mission)
  for done, index in stretch.exposing {
    invariant every at, target in targets {
      if stretch.exposing[..done].has(at) {
        identical(schedule.exposures[at].target, target)
          and schedule.exposures[at].watched_until == to
          and if schedule.exposures[at].worst_error <= target.tolerance {
            (old schedule).exposures[at].worst_error <= target.tolerance
              and is_on_target(old craft, target)
              and is_on_target(craft, target)
          }
          and if schedule.exposures[at].first_miss is none {
            (old schedule).exposures[at].first_miss is none
              and is_within_roll(old craft, target)
              and is_within_roll(craft, target)
          }
      } else {
        identical(schedule.exposures[at], (old schedule).exposures[at])
      }
    }

    reading = leg.reading(targets[index], known: schedule.exposures[index].worst_error)
    prove if reading.error <= targets[index].tolerance { is_on_target(old craft, targets[index]) }
    prove if reading.error <= targets[index].tolerance { is_on_target(craft, targets[index]) }
    prove if targets[index].allows_roll(reading.roll) { is_within_roll(old craft, targets[index]) }
    prove if targets[index].allows_roll(reading.roll) { is_within_roll(craft, targets[index]) }
    schedule.record(index, reading)
  }
}

pub fn Flight.has_captured(self, target: Size) -> Bool { @exposures[target].verdict() is :captured }
