// Cuts the day into stretches in which no exposure begins or ends.
import ./exposure { Target }

// `exposing` has the positions of the targets that are being exposed, and `aim` is the position of
// the one that the camera should point at.
pub data Stretch { end: Duration, exposing: List<Size>, aim: Size }

// From this time on, the stretch only lacks exposures if no target has one during it.
pub spec fn Stretch.hides_no_exposure(self, targets: [Target], from: Duration) -> Bool {
  if @exposing.is_empty() {
    every target in targets { target.end <= from or @end <= target.start }
  }
}

// From this time on, each target is either listed once and exposed throughout, or not exposed at
// all.
pub spec fn Stretch.lists_exposures(self, targets: [Target], from: Duration) -> Bool {
  (every at, index in @exposing {
    index < targets.size and every earlier in 0..at { @exposing[earlier] < index }
  })
    and every index, target in targets {
      if @exposing.has(index) {
        target.start <= from and @end <= target.end
      } else {
        target.end <= from or @end <= target.start
      }
    }
}

// Returns the stretch that begins now, or none once every exposure is over. The camera goes to the
// unfinished target that starts first, and in a tie, to the one that's listed first.
pub fn stretch_from(targets: [Target], now: Duration) -> Stretch? {
  claim (result is none) == targets.all(target => target.end <= now)
  claim if result is some(stretch) { now < stretch.end and stretch.aim < targets.size }
  claim if result is some(stretch) { stretch.hides_no_exposure(targets, now) }
  claim if result is some(stretch) { stretch.lists_exposures(targets, now) }
  claim if result is some(stretch) {
    now < targets[stretch.aim].end and every index, target in targets {
      if now < target.end {
        (targets[stretch.aim].start, stretch.aim) <= (target.start, index)
      }
    }
  }

  var aim: Size? = none, end = Duration.from_seconds(Int.max_value()), exposing = List<Size>()
  for index, target in targets {
    if target.end <= now { continue }
    if aim is not some(earlier) or target.start < targets[earlier].start { aim = index }
    if target.start <= now {
      exposing.push(index)
      end = min(end, target.end)
    } else {
      end = min(end, target.start)
    }
  }

  Stretch { end, exposing, aim: try aim }
}
