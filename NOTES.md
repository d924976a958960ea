# Notes

## Open question
- Should the coils leave some room in a wheel? They hold back only what would overfill one, so they
  can leave it just full. A disturbance or a turn that needs that wheel can then cost a picture,
  above all in an exposure, when the coils are off. A margin would slow the shedding, which the
  ticket on wrong verdicts rules out, so there's none.

## Rules that must always hold
1. A picture counts as captured only if the camera stayed on target, and within any roll limit that
   I gave it, for its whole exposure.
2. Every target gets exactly one verdict in every run.
3. A failed wheel is never commanded, and no wheel is driven past its limits.
4. If my wheels can't turn the craft about all three axes, by the limit in README.md, I'm told so.
5. A picture is said to survive the loss of a wheel only if it was captured without each of them.
6. The coils are off during any exposure that hasn't been given up, even one that's already missed.
7. Momentum never comes from nowhere: only the disturbances and the coils change the total.
8. A picture is never captured if its target was out of view at any moment of its exposure.
9. A picture of the ground counts as captured only if the camera stayed on the moving spot for its
   whole exposure.
10. A picture is given up only if I allowed it and it's already lost, and it's never then counted as
    captured.
11. A mission in which no picture is given up gives the same output as without `give_up`, as fast.
12. With no torque on it, a craft's wobble neither fades nor grows enough to change a clear verdict.
13. With no disturbance, neither the wheels nor the coils push a craft that's at rest on a fixed
    direction off it, beyond the drift that README.md gives.
14. A picture is never missed for pointing if the camera stayed within its tolerance with 2% plus
    0.001° to spare.

## Other rules that a user would notice
- An `orbit`, a `direction` or a `ground` of `null` counts as left out.
- The camera follows a spot from when it's free, even through the Earth. `max_slew_deg_s` limits the
  turn to a spot and the following together, so the camera falls behind one that's faster.
- Being out of view is the verdict in every flight, even if the pointing or the roll failed earlier,
  or the flight stopped. The view changes verdicts, counts and survival, and nothing else.
- "Out of view at the start" means the exposure's very first moment. Any later one, up to and with
  its last, is rounded down to a millisecond, so the time that's shown can be the start, or just
  before it. A target that's within rounding of the edge of view goes out of view there.
- There's no limit on the number of targets, but the time grows with their square. With three
  wheels, 5,000 take a few seconds, and 80,000 take about a minute.
- Targets may be in any order and may overlap. The camera serves the unfinished one that starts
  first, or in a tie the one listed first, even if it's already missed, unless it's been given up.
  Each is judged by where the camera really points, so one can be given up without ever being
  served. With none left, the camera keeps to the one that it did last serve, and follows a spot.
- A picture that's given up no longer cuts a step short at its planned end, unless that ends the
  day. The trace's `exposing` stays 1 while any other is being taken.
- The view is judged over the whole planned exposure, so a picture can go out of view after it's
  given up, and that's then its verdict. One that's out of view is given up if it breaks a limit.
- An error exactly at the tolerance is on target. The verdict goes by the full figures, and the
  report rounds them to 0.0001°, so a miss can show an error that looks equal to its tolerance.
- To a target that's straight behind the camera, the craft takes a way that avoids its dead axes.
- The worst error from a direction can be up to 0.0009° too high while the camera moves slowly.
  Otherwise, and from a spot, it's too high by too little to show.
- Roll isn't pointing error. The controller stops any roll that it can, and aims for no angle. A
  target's roll limit changes verdicts, counts and survival, and nothing else, unless the picture
  is given up for it.
- A roll exactly at its limit is within it, and so is one that's over by rounding, up to a part in
  1e12. Any allowance for a peak of roll between two steps errs toward a miss, and is small.
- A miss by pointing or roll is timed at the start of the step in which it happened. In an
  exposure's first step, it's reported as off target, or rolling, at the start. The first step that
  breaks either limit gives the reason, and if it breaks both, the reason is the pointing.
- A craft counts as at rest on its direction within 0.000006°. One that's left there, as README.md
  describes, gets no nearer.
- A wheel that fails has stopped before the day begins. The jolt of one that runs down during the
  day isn't simulated.
- A roll gives way to the pointing if all that the wheels lack is room or torque about an axis
  within 30° of the camera's. Otherwise, as in a hard turn, all of the torque is scaled down, so
  stopping a roll may cost a picture. A craft whose roll wheel is full or very weak can then miss
  one that it captures once that wheel has failed.
- A craft with a dead axis is still flown, with whatever torque its wheels can make, so it may
  capture a target. If that axis lies across the camera, or two are dead, it tries only the shortest
  way, and may miss one that it could reach by rolling first.
- While some wheels are at their limits, the rest stand in for them about any axis that isn't dead,
  if together they lean toward it by about a tenth of a degree or more.
- A flight's step shortens to suit the controller, the disturbances, the spin, and the torque that
  the working wheels and the coils could make. If it would have to be under a millisecond, the
  flight stops with a warning, and the unfinished targets are missed. That's at about 200 rad/s or
  40,000 rad/s², so wheels that are given a huge torque to mean "no limit" stop it at once.
- So a bandwidth above 100 rad/s, a disturbance's period under 0.04 s and a `max_step_s` under 0.001
  are refused. So are an `unload_time_s` under 1, any number beyond ±1e9 and a wheel's limit under
  1e-9. Times are rounded down to microseconds.
- If any target is on the ground, the step also suits the fastest pass that the orbit could make,
  all day. That's about 0.24 s at 100 km, and 1.2 s at 500 km.
- A file is refused if it has an unknown member, no targets, two wheels or two targets of one name,
  or an inertia that no real body has. It may have no wheels. A `max_roll_deg_s` of `null` is
  refused, so the only way to have no limit is to leave it out.
- Wheels that spin against each other are slowed with a time constant of a minute, with no torque on
  the craft. That goes only as fast as every wheel's limits allow.
- The field is taken to change little within a step, as in any orbit.
- The coils work during turns too. When they're held back, they make the dipole that's nearest to the
  one that they wanted. If wheels that are nearly in one plane can't cancel even that, they make none.
- A trace's row gives the state at the end of a step, and the commands during that step.
- With `--trace`, the warnings of a dead axis and of a flight that stops go to standard error.
