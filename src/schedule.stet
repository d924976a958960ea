// Keeps a flight's exposures, and cuts its day into stretches in which none begins or ends.
import ./exposure { Exposure, Reading, Window }
import ./mission { Mission }

// There's an exposure for each target, in the mission's order. `windows` is only for speed: finding
// each stretch reads every one of them, and they're much smaller than the exposures. Without them,
// a day of 30,000 targets takes five times as long.
pub type Schedule {
  pub readonly exposures: List<Exposure>,
  pub readonly windows: List<Window>,
  pub readonly day_end: Duration,
}
  claim @windows.size == @exposures.size
  claim every index, exposure in @exposures { @windows[index] == exposure.window() }

pub fn Schedule.new(mission: Mission) -> Schedule {
  exposures = mission.targets.map(target => Exposure.new(target, mission.orbit))
  windows = exposures.map(exposure => exposure.window())
  Schedule { exposures, windows, day_end: mission.day_end() }
}

// A reading can make the craft give its picture up, which cuts that window short.
pub fn Schedule.record(edit self, index: Size, reading: Reading) {
  proved require index < @exposures.size
  proved require reading.from == @exposures[index].watched_until
  proved require reading.to <= @exposures[index].target.end
  proved require not @exposures[index].is_given_up()

  @exposures[index].record(reading)
  @windows[index] = @exposures[index].window()
}

// With no picture left to take, the camera keeps to `last_aim` for the rest of the day.
pub fn Schedule.next_stretch(self, now: Duration, last_aim: Size) -> Stretch {
  stretch_from(@windows, now) else Stretch { end: @day_end, exposing: [], aim: last_aim }
}

// Giving a picture up ends its stretch early.
pub fn Schedule.has_ended(self, stretch: Stretch, now: Duration) -> Bool {
  claim result or now < stretch.end
  claim result or every index, exposure in @exposures {
    not (stretch.exposing.has(index) and exposure.is_given_up())
  }

  now >= stretch.end or stretch.exposing.any(index => @exposures[index].is_given_up())
}

// `exposing` has the positions of the targets that are being exposed, and `aim` is the position of
// the one that the camera should point at.
pub data Stretch { end: Duration, exposing: List<Size>, aim: Size }

// From this time on, each target is either listed once and exposed throughout, or not exposed at
// all.
pub spec fn Stretch.lists_exposures(self, windows: [Window], from: Duration) -> Bool {
  (every at, index in @exposing {
    index < windows.size and every earlier in 0..at { @exposing[earlier] < index }
  })
    and every index, window in windows {
      if @exposing.has(index) {
        window.start <= from and @end <= window.end
      } else {
        window.end <= from or @end <= window.start
      }
    }
}

// If any window is still to end, the aim is the one of those that starts first, or is listed first.
pub spec fn Stretch.aims_at_next(self, windows: [Window], now: Duration) -> Bool {
  every index, window in windows {
    if now < window.end {
      windows.get(@aim) is some(served)
        and now < served.end
        and (served.start, @aim) <= (window.start, index)
    }
  }
}

// Returns the stretch that begins now, or none once every exposure is over. The camera goes to the
// unfinished target that starts first, and in a tie, to the one that's listed first.
fn stretch_from(windows: [Window], now: Duration) -> Stretch? {
  claim (result is none) == windows.all(window => window.end <= now)
  claim if result is some(stretch) { now < stretch.end and stretch.aim < windows.size }
  claim if result is some(stretch) { stretch.lists_exposures(windows, now) }
  claim if result is some(stretch) {
    now < windows[stretch.aim].end and every index, window in windows {
      if now < window.end {
        (windows[stretch.aim].start, stretch.aim) <= (window.start, index)
      }
    }
  }

  var aim: Size? = none, end = Duration.from_seconds(Int.max_value()), exposing = List<Size>()
  for index, window in windows {
    if window.end <= now { continue }
    if aim is not some(earlier) or window.start < windows[earlier].start { aim = index }
    if window.start <= now {
      exposing.push(index)
      end = min(end, window.end)
    } else {
      end = min(end, window.start)
    }
  }

  Stretch { end, exposing, aim: try aim }
}
