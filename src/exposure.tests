import ./geometry { z_axis }

// Judges an exposure from 10 s to 13 s, whose tolerance is 1, by one reading each second.
fn judged(errors: [F64]) -> Exposure {
  var exposure = Exposure.new(
    Target { name: "A", start: 10s, end: 13s, subject: :direction(z_axis), tolerance: 1.0 },
    none,
  )

  for index, error in errors {
    exposure.record(Reading { from: 10s + 1s * index, to: 11s + 1s * index, error })
  }

  exposure
}

expect judged([0.5, 1.0, 0.2]).verdict() == :captured
expect judged([0.5, 1.0, 0.2]).worst_error == 1.0
expect judged([1.1, 0.0, 0.0]).verdict() == :late
expect judged([0.0, 1.1, 0.0]).verdict() == :drifted(11s)
expect judged([0.0, 0.0, 1.1]).verdict() == :drifted(12s)
expect judged([0.0, 1.1, 1.2]).verdict() == :drifted(11s)
expect judged([0.0, F64.nan(), 0.0]).verdict() == :drifted(11s)
expect judged([0.0, 0.0]).verdict() == :not_flown
expect judged([]).verdict() == :not_flown

// The same, with a limit on roll. Each reading is an error and a roll.
fn with_roll(max_roll: F64?, readings: [(F64, F64)]) -> Verdict {
  var exposure = Exposure.new(Target { ..judged([]).target, max_roll }, none)
  for index, (error, roll) in readings {
    exposure.record(Reading { from: 10s + 1s * index, to: 11s + 1s * index, error, roll })
  }

  exposure.verdict()
}

test "a roll is within its limit up to the limit itself, give or take rounding" {
  expect with_roll(2.0, [(0.0, 1.5), (1.0, 2.0), (0.0, 2.0 + 1e-15)]) == :captured
  expect with_roll(2.0, [(0.0, 2.0 + 1e-11), (0.0, 0.0), (0.0, 0.0)]) == :rolling
  expect with_roll(2.0, [(0.0, 0.0), (0.0, 0.0), (0.0, 2.1)]) == :rolled(12s)
  expect with_roll(2.0, [(0.0, 0.0), (0.0, F64.nan()), (0.0, 0.0)]) == :rolled(11s)
  expect with_roll(2.0, [(0.0, 0.0), (0.0, 0.0)]) == :not_flown
}

test "the first step that breaks a limit gives the reason, and in a tie it's the pointing" {
  expect with_roll(2.0, [(0.0, 0.0), (0.0, 2.1), (1.1, 2.1)]) == :rolled(11s)
  expect with_roll(2.0, [(0.0, 0.0), (1.1, 0.0), (0.0, 2.1)]) == :drifted(11s)
  expect with_roll(2.0, [(0.0, 0.0), (1.1, 2.1), (0.0, 0.0)]) == :drifted(11s)
  expect with_roll(2.0, [(1.1, 2.1), (0.0, 0.0), (0.0, 0.0)]) == :late
  expect with_roll(2.0, [(0.0, 2.1), (1.1, 0.0)]) == :rolling
}

test "roll isn't judged without a limit, and with one it has to have been measured" {
  expect with_roll(none, [(0.0, 1e9), (0.0, F64.nan()), (0.0, 0.0)]) == :captured

  var exposure = Exposure.new(Target { ..judged([]).target, max_roll: 1e9 }, none)
  exposure.record(Reading { from: 10s, to: 13s, error: 0.0 })
  expect exposure.verdict() == :rolling
}
