# Notes

## Rules that must always hold
1. A picture counts as captured only if, for its whole exposure, its target was in view and the
   camera stayed on it, within any roll limit that I gave it. That goes for a moving spot on the
   ground as for a fixed direction.
2. A picture is never missed for pointing if the camera stayed within its tolerance with 2% plus
   0.001° to spare.
3. Every target gets exactly one verdict in every run.
4. A picture is said to survive the loss of a wheel only if it was captured without each of them.
5. A picture is given up only if I allowed it and it's already lost, and it's never then counted as
   captured.
6. A failed wheel is never commanded, and no wheel is driven past its limits.
7. If my wheels can't turn the craft about all three axes, by the limit in README.md, I'm told so.
8. The coils are off during any exposure that hasn't been given up, even one that's already missed.
9. Momentum never comes from nowhere: only the disturbances and the coils change the total.
10. With no torque on it, a craft's wobble neither fades nor grows enough to change a clear verdict.
11. With no disturbance, neither the wheels nor the coils push a craft that's at rest on a fixed
    direction off it, beyond the drift that README.md gives.

## Other rules that a user would notice

### The mission file
- A file is refused if it has an unknown member, no targets, two wheels or two targets of one name,
  or an inertia that no real body has. It may have no wheels.
- A bandwidth above 100 rad/s, a disturbance's period under 0.04 s and a `max_step_s` under 0.001
  are refused. So are an `unload_time_s` under 1, any number beyond ±1e9 and a wheel's limit under
  1e-9. Times are rounded down to microseconds.
- An `orbit`, a `direction` or a `ground` of `null` counts as left out. A `max_roll_deg_s` of `null`
  is refused, so the only way to have no limit is to leave it out.
- There's no limit on the number of targets, but the time grows with their square. With three
  wheels, 5,000 take a few seconds, and 80,000 take about a minute.

### Verdicts
- Each target is judged by where the camera really points, so one can be given up without ever
  being served. One that's out of view is given up like any other if it breaks a limit.
- An error exactly at the tolerance is on target. The verdict goes by the full figures, and the
  report rounds them to 0.0001°, so a miss can show an error that looks equal to its tolerance.
- The worst error from a direction can be up to 0.0009° too high while the camera moves slowly.
  Otherwise, and from a spot, it's too high by too little to show.
- A roll exactly at its limit is within it, and so is one that's over by rounding, up to a part in
  1e12.
- A miss by pointing or roll is timed at the start of the step in which it happened. In an
  exposure's first step, it's reported as off target, or rolling, at the start.
- "Out of view at the start" means the exposure's very first moment. The time that's shown for any
  later one, up to and with its last, can be the start, or just before it. A target that's within
  rounding of the edge of view goes out of view there.

### Steering
- Of two targets that start together, the camera serves the one that's listed first.
- The camera follows a spot from when it's free, even through the Earth, and goes on following one
  that it last served. `max_slew_deg_s` limits the turn to a spot and the following together, so
  the camera falls behind one that's faster.
- The controller stops any roll that it can, and aims for no angle of roll.
- A roll gives way to the pointing if all that the wheels lack is room or torque about an axis
  within 30° of the camera's. Otherwise, as in a hard turn, all of the torque is scaled down, so
  stopping a roll may cost a picture. A craft whose roll wheel is full or very weak can then miss
  one that it captures once that wheel has failed.
- A craft with a dead axis may still capture a target. If that axis lies across the camera, or two
  are dead, it tries only the shortest way, and may miss one that it could reach by rolling first.
  To a target that's straight behind the camera, it takes a way that avoids its dead axes.
- A craft counts as at rest on its direction within 0.000006°. One that's left there, as README.md
  describes, gets no nearer.

### Wheels and coils
- A wheel that fails has stopped before the day begins. The jolt of one that runs down during the
  day isn't simulated.
- While some wheels are at their limits, the rest stand in for them about any axis that isn't dead,
  if together they lean toward it by about a tenth of a degree or more.
- Wheels that spin against each other are slowed with a time constant of a minute, with no torque on
  the craft. That goes only as fast as every wheel's limits allow.
- When the coils are held back, they make the dipole that's nearest to the one that they wanted. If
  wheels that are nearly in one plane can't cancel even that, they make none.

### Steps and the trace
- A flight's step shortens to suit the controller, the disturbances, the spin, and the torque that
  the working wheels and the coils could make. If it would have to be under a millisecond, the
  flight stops with a warning, and the unfinished targets are missed. By torque, that's at about
  40,000 rad/s², so wheels that are given a huge torque to mean "no limit" stop it at once.
- If any target is on the ground, the step also suits the fastest pass that the orbit could make,
  all day. That's about 0.24 s at 100 km, and 1.2 s at 500 km.
- The planned end of a picture that's been given up doesn't cut a step short, unless it ends the day.
- A trace's row gives the state at the end of a step, and the commands during that step. Its
  `exposing` is 1 while any picture is being taken.
