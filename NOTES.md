# Notes

## Open questions about the spec
- **What is a target?** The spec gives no orbit, so a target is a fixed direction in the inertial
  frame. Following a spot on the ground through an exposure isn't simulated.
- **Does roll count as pointing?** Here it doesn't. The pointing error is the angle between the
  camera's axis and the target. The controller stops any roll that it can, but aims for no angle.
  So a picture is captured even if the craft rolls once a second through it. The alternative is a
  limit on roll for each target.
- **Should pointing come before stopping a roll?** Here it doesn't: if the wheels can't make all of
  the torque, all of it is scaled down. So a craft that rolls, and whose roll wheel is full or very
  weak, can miss a picture that it captures once that wheel has failed.
- **When does a wheel fail?** Here it has failed and stopped before the day begins. The jolt of a
  wheel that runs down during the day isn't simulated.
- **Is a craft flown if its wheels can't turn it about all three axes?** Here it is, with whatever
  torque they can make, and the report warns of it. So it may still capture a target. It only
  tries the shortest way, though, and may miss one that it could reach by rolling first.
- **How fast may the field change?** Here it's taken to change little in a step, as in any orbit.
  The step doesn't shorten for the table's samples, so a table that swings within one gives the
  wrong shedding, with no warning. The alternative is to refuse it, or end a step at each sample.
- **How many targets may a day have?** There's no limit, but the time grows with their square. With
  three wheels, 5,000 take a few seconds, and 80,000 take over a minute.

## Rules that must always hold
1. A picture counts as captured only if the camera stayed on target for its whole exposure.
2. Every target gets exactly one verdict in every run.
3. A failed wheel is never commanded, and no wheel is driven past its limits.
4. If my wheels can't turn the craft about all three axes, by the limit in README.md, I'm told so.
5. A picture is said to survive the loss of a wheel only if it was captured without each of them.
6. The coils are off while a picture is being taken.
7. Momentum never comes from nowhere: only the disturbances and the coils change the total.

## Other rules that a user would notice
- Targets may be in any order and may overlap. The camera serves the unfinished one that starts
  first, or in a tie the one listed first, even if it's already missed. Each is judged by where the
  camera really points.
- An error exactly at the tolerance is on target. The verdict goes by the full figures, and the
  report rounds them to 0.0001°, so a miss can show an error that looks equal to its tolerance.
- To a target that's straight behind the camera, the craft takes a way that avoids its dead axes.
- The worst error errs on the high side, by an allowance for what happens between two steps. That
  takes the camera's velocity to follow a parabola during a step, and adds the most that the
  disturbances could bend it from one.
- A miss is timed at the start of the step in which it happened. In an exposure's first step, it's
  reported as off target at the start.
- While some wheels are at their limits, the rest stand in for them about any axis that isn't dead,
  if together they lean toward it by about a tenth of a degree or more.
- A flight's step shortens to suit the controller, the disturbances, the spin, and the torque that
  the working wheels and the coils could make. If it would have to be under a millisecond, the
  flight stops with a warning, and the unfinished targets are missed. That's at about 200 rad/s or
  40,000 rad/s², so wheels that are given a huge torque to mean "no limit" stop it at once.
- So a bandwidth above 100 rad/s, a disturbance's period under 0.04 s and a `max_step_s` under 0.001
  are refused. So are an `unload_time_s` under 1, any number beyond ±1e9 and a wheel's limit under
  1e-9. Times are rounded down to microseconds.
- A file is refused if it has an unknown member, no targets, two wheels or two targets of one name,
  or an inertia that no real body has. It may have no wheels.
- Wheels that spin against each other are slowed with a time constant of a minute, with no torque on
  the craft. That goes only as fast as every wheel's limits allow.
- The coils shed the whole craft's momentum, and work during turns too.
- A trace's row gives the state at the end of a step, and the commands during that step.
- With `--trace`, the warnings of a dead axis and of a flight that stops go to standard error.
