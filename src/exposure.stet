// Decides whether a target was captured.
import ./orbit { Orbit, Subject }
import ./visibility { Visibility, visibility }

// `tolerance` is in radians, and `max_roll` in radians a second.
pub data Target {
  name: Text,
  start: Duration,
  end: Duration,
  subject: Subject,
  tolerance: F64,
  max_roll: F64? = none,
  may_give_up: Bool = false,
} where 0s <= start < end, tolerance >= 0.0

// A craft's rate is worked out from its momentum, so one that's exactly at a limit can come out
// over it in the last digits.
const rounding_allowance = 1.000_000_000_001

pub fn Target.allows_roll(self, roll: F64) -> Bool {
  limit = @max_roll else return true
  roll <= limit * rounding_allowance
}

// With no orbit, there's no Earth to be in the way.
pub fn Target.visibility(self, orbit: Orbit?) -> Visibility {
  visibility(orbit else return :in_view, @subject, @start, @end)
}

// The greatest pointing error and roll at any moment between two times, in radians and radians a
// second. A roll that wasn't measured could be anything.
pub data Reading { from: Duration, to: Duration, error: F64, roll: F64 = F64.infinity() }
  where from < to

pub type Verdict =
  | captured
  | late                 // The camera wasn't on target as the exposure began.
  | drifted(Duration)    // It was, and left the target at this time.
  | rolling              // It was on target as the exposure began, but over its limit on roll.
  | rolled(Duration)     // It went over that limit at this time, and was still on target.
  | not_flown            // The flight stopped before the exposure ended.
  | hidden               // The target was out of view as the exposure began.
  | left_view(Duration)  // It was in view then, and went out in the millisecond from this time.

// All that's known of the view, the pointing and the roll during one target's exposure.
pub type Exposure {
  pub readonly target: Target,
  pub readonly visibility: Visibility,
  pub readonly watched_until: Duration,
  pub readonly worst_error: F64,
  pub readonly first_miss: Reading?,
  readings: ProofOnly<List<Reading>>,
}
  claim @target.start <= @watched_until <= @target.end
  claim (@first_miss is none) == (@has_pointed() and @has_kept_roll())
  claim @has_pointed() == (@worst_error <= @target.tolerance)
  claim if @first_miss is some(miss) {
    @target.start <= miss.from < @watched_until
      and @first_missed(miss.from, on_target: miss.error <= @target.tolerance)
  }

  // A picture that may be given up is never watched past a reading that broke a limit.
  claim if @target.may_give_up {
    every reading in @readings {
      reading.to == @watched_until
        or (reading.error <= @target.tolerance and @target.allows_roll(reading.roll))
    }
  }

  claim every time: Duration {
    if @target.start <= time < @watched_until {
      any reading in @readings { reading.from <= time < reading.to }
    }
  }

spec fn Exposure.has_pointed(self) -> Bool {
  every reading in @readings { reading.error <= @target.tolerance }
}

spec fn Exposure.has_kept_roll(self) -> Bool {
  every reading in @readings { @target.allows_roll(reading.roll) }
}

// A reading from this time broke a limit, and no earlier one did.
spec fn Exposure.first_missed(self, time: Duration, on_target: Bool) -> Bool {
  (any reading in @readings {
    reading.from == time
      and (reading.error <= @target.tolerance) == on_target
      and not (on_target and @target.allows_roll(reading.roll))
  })
    and every reading in @readings {
      reading.from >= time
        or (reading.error <= @target.tolerance and @target.allows_roll(reading.roll))
    }
}

pub fn Exposure.new(target: Target, orbit: Orbit?) -> Exposure {
  Exposure {
    target,
    visibility: target.visibility(orbit),
    watched_until: target.start,
    worst_error: 0.0,
    first_miss: none,
    readings: proof_only([]),
  }
}

// Each reading has to begin where the last one ended, so no moment can be skipped.
pub fn Exposure.record(edit self, reading: Reading) {
  proved require reading.from == @watched_until, reading.to <= @target.end
  proved require not @is_given_up()
  claim identical(@readings, old @readings + [reading])
  claim identical(@target, old @target) and @watched_until == reading.to
  claim @visibility == old @visibility
  claim identical(@worst_error, max(old @worst_error, reading.error))

  @readings = proof_only(@readings + [reading])
  @watched_until = reading.to
  @worst_error = max(@worst_error, reading.error)
  is_good = reading.error <= @target.tolerance and @target.allows_roll(reading.roll)
  if not is_good and @first_miss is none { @first_miss = reading }
}

pub fn Exposure.is_given_up(self) -> Bool {
  claim result == (@target.may_give_up and not (@has_pointed() and @has_kept_roll()))

  @target.may_give_up and @first_miss is not none
}

// The time during which a picture is being taken. Giving it up cuts that short.
pub data Window { start: Duration, end: Duration } where 0s <= start < end

pub fn Exposure.window(self) -> Window {
  Window { start: @target.start, end: if @is_given_up() { @watched_until } else { @target.end } }
}

pub fn Exposure.verdict(self) -> Verdict {
  claim (result is :captured)
    == (@visibility is :in_view
      and @watched_until == @target.end
      and @has_pointed()
      and @has_kept_roll())
  claim if @target.max_roll is none {
    (result is :captured)
      == (@visibility is :in_view
        and @watched_until == @target.end
        and @worst_error <= @target.tolerance)
  }

  claim if result is :captured { @first_miss is none and @worst_error <= @target.tolerance }
  claim if result is :not_flown { @watched_until < @target.end }
  claim if @is_given_up() { result is not (:captured | :not_flown) }

  // No picture is promised if there's a moment of it that nobody saw to be within its limits.
  claim if result is :captured {
    every time: Duration {
      if @target.start <= time < @target.end {
        any reading in @readings {
          reading.from <= time < reading.to
            and reading.error <= @target.tolerance
            and @target.allows_roll(reading.roll)
        }
      }
    }
  }

  // A target that's out of view is missed for that, whatever the readings say.
  claim match @visibility {
    :in_view => result is not (:hidden | :left_view(_))
    :out_at_start => result is :hidden
    :out_after(time) => result is :left_view(shown) and shown == time.round_down(1ms)
  }

  // Any other miss is timed by the first reading that broke a limit. It's put down to the roll only
  // if that reading was on target.
  claim match result {
    :late => @first_missed(@target.start, on_target: false)
    :drifted(time) => time != @target.start and @first_missed(time, on_target: false)
    :rolling => @first_missed(@target.start, on_target: true)
    :rolled(time) => time != @target.start and @first_missed(time, on_target: true)
    :captured | :not_flown => @has_pointed() and @has_kept_roll()
    :hidden | :left_view(_) => @visibility is not :in_view
  }

  match @visibility {
    :out_at_start => return :hidden
    :out_after(time) => return :left_view(time.round_down(1ms))
    :in_view => {}
  }

  miss = @first_miss else return if @watched_until == @target.end { :captured } else { :not_flown }
  if miss.error <= @target.tolerance {
    if miss.from == @target.start { :rolling } else { :rolled(miss.from) }
  } else {
    if miss.from == @target.start { :late } else { :drifted(miss.from) }
  }
}
