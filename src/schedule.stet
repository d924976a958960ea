// Cuts the day into stretches in which no exposure begins or ends.
import ./exposure { Window }

// `exposing` has the positions of the targets that are being exposed, and `aim` is the position of
// the one that the camera should point at.
pub data Stretch { end: Duration, exposing: List<Size>, aim: Size }

// From this time on, the stretch only lacks exposures if no target has one during it.
pub spec fn Stretch.hides_no_exposure(self, windows: [Window], from: Duration) -> Bool {
  if @exposing.is_empty() {
    every window in windows { window.end <= from or @end <= window.start }
  }
}

// From this time on, each target is either listed once and exposed throughout, or not exposed at
// all.
pub spec fn Stretch.lists_exposures(self, windows: [Window], from: Duration) -> Bool {
  (every at, index in @exposing {
    index < windows.size and every earlier in 0..at { @exposing[earlier] < index }
  })
    and every index, window in windows {
      if @exposing.has(index) {
        window.start <= from and @end <= window.end
      } else {
        window.end <= from or @end <= window.start
      }
    }
}

// Returns the stretch that begins now, or none once every exposure is over. The camera goes to the
// unfinished target that starts first, and in a tie, to the one that's listed first.
pub fn stretch_from(windows: [Window], now: Duration) -> Stretch? {
  claim (result is none) == windows.all(window => window.end <= now)
  claim if result is some(stretch) { now < stretch.end and stretch.aim < windows.size }
  claim if result is some(stretch) { stretch.hides_no_exposure(windows, now) }
  claim if result is some(stretch) { stretch.lists_exposures(windows, now) }
  claim if result is some(stretch) {
    now < windows[stretch.aim].end and every index, window in windows {
      if now < window.end {
        (windows[stretch.aim].start, stretch.aim) <= (window.start, index)
      }
    }
  }

  var aim: Size? = none, end = Duration.from_seconds(Int.max_value()), exposing = List<Size>()
  for index, window in windows {
    if window.end <= now { continue }
    if aim is not some(earlier) or window.start < windows[earlier].start { aim = index }
    if window.start <= now {
      exposing.push(index)
      end = min(end, window.end)
    } else {
      end = min(end, window.start)
    }
  }

  Stretch { end, exposing, aim: try aim }
}
