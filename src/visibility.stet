// Finds when a subject is first out of view. That goes by the orbit alone, and not by any flight.
import math { pi, tau }
import extra/space { angle_between }
import ./orbit { Orbit, Subject, earth_radius, earth_rate }

pub type Visibility =
  | in_view
  | out_at_start
  | out_after(Duration)  // It goes out of view within a microsecond of this time.

// Judges every moment from the start to the end. The search halves a span until it's sure to be
// clear, so it can't step over a gap in the view, however brief.
pub fn visibility(orbit: Orbit, subject: Subject, start: Duration, end: Duration) -> Visibility {
  claim (result is :out_at_start) == not is_in_view(orbit, subject, start)
  claim if result is :in_view { stays_clear(orbit, subject, start, end) }

  // The time is that of the first microsecond that it can't be sure of.
  claim if result is :out_after(time) {
    start <= time < end
      and stays_clear(orbit, subject, start, time)
      and not is_clear(orbit, subject, time, time + 1us)
  }

  if not is_in_view(orbit, subject, start) { return :out_at_start }

  var from = start, length = end - start
  while from < end {
    invariant start <= from and (from >= end or length > 0s)
    invariant stays_clear(orbit, subject, start, from)  // No moment is skipped.

    to = min(from + length, end)
    if is_clear(orbit, subject, from, to) {
      (from, length) = (to, length * 2)
    } else if to - from > 1us {
      length = (to - from) / 2
    } else {
      return :out_after(from)
    }
  }

  :in_view
}

// Every moment is in some span that's clear.
pub spec fn stays_clear(orbit: Orbit, subject: Subject, start: Duration, end: Duration) -> Bool {
  every time: Duration {
    if start <= time < end {
      any from: Duration, to: Duration { from <= time < to and is_clear(orbit, subject, from, to) }
    }
  }
}

// Seen from the Earth's center, the craft has to be within some angle of its subject.
fn is_in_view(orbit: Orbit, subject: Subject, time: Duration) -> Bool {
  separation(orbit, subject, time) <= widest_separation(orbit, subject)
}

fn separation(orbit: Orbit, subject: Subject, time: Duration) -> F64 {
  angle_between(orbit.heading(time).up, match subject {
    :direction(direction) => direction
    :ground(spot) => orbit.zenith(spot, time)
  })
}

fn widest_separation(orbit: Orbit, subject: Subject) -> F64 {
  ratio = earth_radius / orbit.radius()
  match subject {
    :direction(_) => pi - ratio.asin()
    :ground(spot) => {
      from_zenith = pi / 2.0 - spot.min_elevation
      from_zenith - (ratio * from_zenith.sin()).asin()
    }
  }
}

// Whether the subject is sure to be in view at both times, and at every moment between. No curve
// rises above its higher end by more than an eighth of its second derivative times the span
// squared.
fn is_clear(orbit: Orbit, subject: Subject, from: Duration, to: Duration) -> Bool {
  at_ends = max(separation(orbit, subject, from), separation(orbit, subject, to))
  rise = most_bend(orbit, subject) * (to - from).float_seconds().powi(2) / 8.0
  haversine(at_ends + rounding(orbit, to)) + rise <= haversine(widest_separation(orbit, subject))
}

// This is (1 - cos) / 2, but it keeps its digits for a small angle.
fn haversine(angle: F64) -> F64 { (angle / 2.0).sin().powi(2) }

// A separation may be off in the last digits of the angles that it comes from. They start within
// three turns, and grow with time.
fn rounding(orbit: Orbit, time: Duration) -> F64 {
  4.0 * F64.epsilon() * (3.0 * tau + (orbit.rate() + earth_rate) * time.float_seconds())
}

// The most that the second derivative of a separation's haversine can be. For a spot, its cosine is
// a sum of three sine waves. Bounding each keeps the spans long for a craft that hangs over one
// place.
fn most_bend(orbit: Orbit, subject: Subject) -> F64 {
  rate = orbit.rate()
  :ground(spot) = subject else return rate.powi(2) / 2.0
  backward = haversine(orbit.inclination)
  eastward = (1.0 - backward) * (rate - earth_rate).powi(2) + backward * (rate + earth_rate).powi(2)
  northward = orbit.inclination.sin() * rate.powi(2)
  (spot.latitude.cos() * eastward + spot.latitude.sin().abs() * northward) / 2.0
}
