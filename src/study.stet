// Flies the day with all wheels working, and again without each, to see which pictures survive.
import ./flight { Flight, fly }
import ./mission { Mission }

// `failures` has a flight for each wheel, in which that wheel has failed.
pub type Study { pub readonly nominal: Flight, pub readonly failures: List<Flight> }
  claim @nominal.failed is none
  claim every wheel, flight in @failures { flight.failed == wheel }
  claim every flight in @failures { flight.exposures.size == @nominal.exposures.size }

pub fn Study.of(mission: Mission) -> Study {
  claim result.failures.size == mission.wheels.size
  claim result.nominal.judges_each(mission.targets)
  claim every flight in result.failures { flight.judges_each(mission.targets) }
  claim identical(result.nominal, fly(mission, none))
  claim every wheel, flight in result.failures { identical(flight, fly(mission, wheel)) }

  nominal = fly(mission, none)
  var failures = List<Flight>()
  for wheel in 0..mission.wheels.size { failures.push(fly(mission, wheel)) }
  Study { nominal, failures }
}

// Whether the target at this position is captured both with all wheels and without any one.
pub fn Study.survives(self, target: Size) -> Bool {
  require target < @nominal.exposures.size
  claim result
    == (@nominal.exposures[target].verdict() is :captured
      and every flight in @failures { flight.exposures[target].verdict() is :captured })

  @nominal.has_captured(target) and @failures.all(flight => flight.has_captured(target))
}
