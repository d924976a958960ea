// Decides whether a target was captured.
import ./geometry { Vector }

// `direction` is a unit vector in the inertial frame. `tolerance` is in radians.
pub data Target { name: Text, start: Duration, end: Duration, direction: Vector, tolerance: F64 }
  where 0s <= start < end, tolerance >= 0.0

// The greatest pointing error at any moment between two times, in radians.
pub data Reading { from: Duration, to: Duration, error: F64 } where from < to

pub type Verdict =
  | captured
  | late               // The camera wasn't on target as the exposure began.
  | drifted(Duration)  // It was, and left the target at this time.
  | not_flown          // The flight stopped before the exposure ended.

// All that's known of the pointing during one target's exposure.
pub type Exposure {
  pub readonly target: Target,
  pub readonly watched_until: Duration,
  pub readonly worst_error: F64,
  first_miss: Duration?,
  readings: ProofOnly<List<Reading>>,
}
  claim @target.start <= @watched_until <= @target.end
  claim (@first_miss is none) == @has_held()
  claim (@first_miss is none) == (@worst_error <= @target.tolerance)
  claim every time: Duration {
    if @target.start <= time < @watched_until {
      any reading in @readings { reading.from <= time < reading.to }
    }
  }

spec fn Exposure.has_held(self) -> Bool {
  every reading in @readings { reading.error <= @target.tolerance }
}

pub fn Exposure.new(target: Target) -> Exposure {
  Exposure {
    target,
    watched_until: target.start,
    worst_error: 0.0,
    first_miss: none,
    readings: proof_only([]),
  }
}

// Each reading has to begin where the last one ended, so no moment can be skipped.
pub fn Exposure.record(edit self, reading: Reading) {
  proved require reading.from == @watched_until, reading.to <= @target.end
  claim identical(@readings, old @readings + [reading])
  claim identical(@target, old @target) and @watched_until == reading.to
  claim identical(@worst_error, max(old @worst_error, reading.error))

  @readings = proof_only(@readings + [reading])
  @watched_until = reading.to
  @worst_error = max(@worst_error, reading.error)
  is_on_target = reading.error <= @target.tolerance
  if not is_on_target and @first_miss is none { @first_miss = reading.from }
}

pub fn Exposure.verdict(self) -> Verdict {
  claim (result is :captured) == (@watched_until == @target.end and @has_held())
  claim (result is :captured)
    == (@watched_until == @target.end and @worst_error <= @target.tolerance)
  claim if result is :not_flown { @watched_until < @target.end }

  // No picture is promised if there's a moment of it that nobody saw to be on target.
  claim if result is :captured {
    every time: Duration {
      if @target.start <= time < @target.end {
        any reading in @readings {
          reading.from <= time < reading.to and reading.error <= @target.tolerance
        }
      }
    }
  }

  match @first_miss {
    some(time) => if time == @target.start { :late } else { :drifted(time) }
    none => if @watched_until == @target.end { :captured } else { :not_flown }
  }
}
