import ./geometry { z_axis }

// Judges an exposure from 10 s to 13 s, whose tolerance is 1, by one reading each second.
fn judged(errors: [F64]) -> Exposure {
  var exposure =
    Exposure.new(Target { name: "A", start: 10s, end: 13s, direction: z_axis, tolerance: 1.0 })
  for index, error in errors {
    exposure.record(Reading { from: 10s + 1s * index, to: 11s + 1s * index, error })
  }

  exposure
}

expect judged([0.5, 1.0, 0.2]).verdict() == :captured
expect judged([0.5, 1.0, 0.2]).worst_error == 1.0
expect judged([1.1, 0.0, 0.0]).verdict() == :late
expect judged([0.0, 1.1, 0.0]).verdict() == :drifted(11s)
expect judged([0.0, 0.0, 1.1]).verdict() == :drifted(12s)
expect judged([0.0, 1.1, 1.2]).verdict() == :drifted(11s)
expect judged([0.0, F64.nan(), 0.0]).verdict() == :drifted(11s)
expect judged([0.0, 0.0]).verdict() == :not_flown
expect judged([]).verdict() == :not_flown
