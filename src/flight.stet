// One run through the day's targets, with all wheels working or with one failed.
import ./craft { Craft }
import ./exposure { Exposure, Reading, Target }
import ./geometry { Vector, zero }
import ./mission { Mission }
import ./schedule { Stretch, stretch_from }

pub data Flight {
  failed: Int?,               // The position of the wheel that has failed.
  dead_axes: List<Vector>,    // The body axes that the wheels can't turn the craft about.
  exposures: List<Exposure>,  // One for each target, in the mission's order.
  peak_fullness: List<F64>,   // One for each wheel.
  final_stored: F64,          // The size of the wheels' total momentum at the end.
  stopped_at: Duration?,      // When the craft became too fast to follow, if it did.
}

// Each target has exactly one exposure, which gives its verdict, and there are no others.
pub spec fn Flight.judges_each(self, targets: [Target]) -> Bool {
  @exposures.size == targets.size
    and every index, target in targets { identical(@exposures[index].target, target) }
}

pub fn fly(mission: Mission, failed: Int?) -> Flight {
  fly_watched(mission, failed, (_, _) => {})
}

// Calls `watch` after each step.
pub fn fly_watched<E>(mission: Mission, failed: Int?, watch: fn(Craft, Stretch) fails E) -> Flight {
  claim if succeeds { result.failed == failed }
  claim if succeeds { result.judges_each(mission.targets) }

  var craft = Craft.new(mission, failed)
  var exposures = mission.targets.map(target => Exposure.new(target))
  var peak_fullness = craft.wheel_set.wheels.map(wheel => wheel.fullness())
  var stopped_at: Duration? = none
  while stopped_at is none and stretch_from(mission.targets, craft.time) is some(stretch) {
    while craft.time < stretch.end {
      step = craft.longest_step() else {
        stopped_at = craft.time
        break
      }

      to = min(craft.time + step, stretch.end)
      fly_step(edit craft, edit exposures, mission.targets, stretch, to)
      watch(craft, stretch)
      for index, wheel in craft.wheel_set.wheels {
        peak_fullness[index] = max(peak_fullness[index], wheel.fullness())
      }
    }
  }

  dead_axes = craft.wheel_set.span.dead_axes
  final_stored = craft.wheel_set.stored().length()
  Flight {
    failed: craft.wheel_set.failed,
    dead_axes,
    exposures,
    peak_fullness,
    final_stored,
    stopped_at,
  }
}

fn fly_step(
  edit craft: Craft,
  edit exposures: List<Exposure>,
  targets: [Target],
  stretch: Stretch,
  to: Duration,
) {
  require craft.time < to <= stretch.end
  proved require stretch.hides_no_exposure(targets, craft.time)

  // The coils are off during any step that overlaps any exposure.
  claim every target in targets {
    if target.start < to and old craft.time < target.end { craft.dipole == zero }
  }

  before = craft.view()
  craft.advance(to, aim: targets[stretch.aim].direction, may_use_coils: stretch.exposing.is_empty())
  after = craft.view()
  for index in stretch.exposing {
    error = before.worst_error_until(after, targets[index].direction)
    exposures[index].record(Reading { from: before.time, to: after.time, error })
  }
}

pub fn Flight.has_captured(self, target: Size) -> Bool { @exposures[target].verdict() is :captured }
