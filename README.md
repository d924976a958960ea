# Reaction Wheel Day

`wheelday` is a command for engineers who plan a small satellite's pictures. The satellite points
its camera by speeding up and slowing down its reaction wheels, and between pictures it uses
magnetic coils to shed the momentum that they've stored. You describe the craft and its timed
targets in a mission file. The command simulates the day and says which pictures were captured. It
then flies the day again with each wheel failed, and shows which pictures survive the loss of any
one.

## A first mission
A mission gives the craft's inertia, its wheels and coils, the magnetic field and the targets. This
craft has a wheel along each axis, and its camera looks along z. It takes one picture straight
ahead, and then makes a quarter turn for another. Save this as `mission.json`:

```json
{
  "inertia_kg_m2": [[2, 0, 0], [0, 2.5, 0], [0, 0, 1.5]],
  "wheels": [
    {"name": "X", "axis": [1, 0, 0], "max_torque_nm": 0.01, "max_momentum_nms": 0.2},
    {"name": "Y", "axis": [0, 1, 0], "max_torque_nm": 0.01, "max_momentum_nms": 0.2},
    {"name": "Z", "axis": [0, 0, 1], "max_torque_nm": 0.01, "max_momentum_nms": 0.2}
  ],
  "coils": {"max_dipole_am2": [5, 5, 5]},
  "field": {"samples": [{"time_s": 0, "nanotesla": [0, 0, 30000]}]},
  "targets": [
    {"name": "Ahead", "start_s": 0, "exposure_s": 10, "direction": [0, 0, 1], "tolerance_deg": 0.1},
    {"name": "Aside", "start_s": 120, "exposure_s": 10, "direction": [1, 0, 0], "tolerance_deg": 0.1}
  ]
}
```

Build the command, which writes `tmp/main`, and run it:

    stet build
    tmp/main mission.json

It prints a table for each flight, and then one of the pictures that survive:

```text
All wheels working: 2 of 2 captured
Target  Start s  End s  Tolerance °  Worst error °  Verdict
Ahead         0     10       0.1000         0.0000  captured
Aside       120    130       0.1000         0.0000  captured
Peak wheel momentum: X 0%, Y 80%, Z 0%. Stored at the end: 0.0000 N·m·s.

Wheel X failed: 2 of 2 captured
WARNING: the wheels can't turn the craft about all three axes. They make no torque about body axis [1, 0, 0].
Target  Start s  End s  Tolerance °  Worst error °  Verdict
Ahead         0     10       0.1000         0.0000  captured
Aside       120    130       0.1000         0.0000  captured
Peak wheel momentum: Y 80%, Z 0%. Stored at the end: 0.0000 N·m·s.

Wheel Y failed: 1 of 2 captured
WARNING: the wheels can't turn the craft about all three axes. They make no torque about body axis [0, 1, 0].
Target  Start s  End s  Tolerance °  Worst error °  Verdict
Ahead         0     10       0.1000         0.0000  captured
Aside       120    130       0.1000        90.0000  missed: off target at the start
Peak wheel momentum: X 0%, Z 0%. Stored at the end: 0.0000 N·m·s.

Wheel Z failed: 2 of 2 captured
WARNING: the wheels can't turn the craft about all three axes. They make no torque about body axis [0, 0, 1].
Target  Start s  End s  Tolerance °  Worst error °  Verdict
Ahead         0     10       0.1000         0.0000  captured
Aside       120    130       0.1000         0.0000  captured
Peak wheel momentum: X 0%, Y 80%. Stored at the end: 0.0000 N·m·s.

Pictures that survive the loss of any one wheel: 1 of 2
Target  All wheels  No X      No Y      No Z      Survives
Ahead   captured    captured  captured  captured  yes
Aside   captured    captured  missed    captured  no
WARNING: the craft can't turn about all three axes without any one of: X, Y, Z.
```

A target is captured only if the camera stays within its tolerance for the whole exposure. The turn
to Aside is about y, so that picture is lost without wheel Y. Each warning says that the two wheels
that are left can't turn the craft about every axis.

"Worst error" covers every moment of the exposure, between the simulation's steps too. It's never
too low, and may be too high by at most 2% plus 0.001°.

To see what happened in one flight, ask for a trace. This one has a row every 10 s, with wheel X
failed:

    tmp/main mission.json --trace 10s --failed X > trace.csv

A trace is CSV, with the pointing error, the coils' dipole and each wheel's torque and momentum. Its
warnings go to standard error.

The exit code is 0 if the output was printed, whatever was missed, 2 for bad input or options, and 3
if output was lost.

## The mission file
A mission is JSON, and `-` in place of its name reads it from standard input. A vector is
`[x, y, z]`, and an axis or a direction needn't have length 1. The body frame turns with the craft,
and the inertial frame is fixed to the stars. Times are in seconds from the start of the day, which
lasts until the last exposure ends. An optional member's default is given in parentheses.

| Member | What it holds |
|-|-|
| `inertia_kg_m2` | Three rows: the whole craft's inertia, in the body frame. |
| `wheels` | Each has a `name`, a body `axis`, `max_torque_nm`, `max_momentum_nms`, and optionally `initial_momentum_nms` (0). |
| `coils` | `max_dipole_am2` for the coils along body x, y and z, where 0 means none. Optionally `unload_time_s` (300), the time constant with which they try to shed momentum. |
| `field` | `samples`, each with `time_s` and `nanotesla` in the inertial frame. They begin at 0 and are joined by straight lines. They must cover the day, unless there's only one or `repeats` is true, which starts the table again at its last time. |
| `targets` | Each has a `name`, `start_s`, `exposure_s`, `tolerance_deg`, either an inertial `direction` or a spot on the `ground`, and optionally `max_roll_deg_s` (no limit) and `give_up` (`false`). |
| `orbit` | Optional: a circle with `altitude_km` (100 to 1e6) and `inclination_deg` (0 to 180), and three more angles that are given below. |
| `disturbances` | Optional. Each has `torque_nm` and a `frame`, `"body"` or `"inertial"`. With `period_s`, and optionally `phase_deg` (0), it's a sine wave of that amplitude. |
| `camera_axis` | Optional, in the body frame (`[0, 0, 1]`). |
| `initial_attitude` | Optional: a quaternion from the body frame to the inertial one (`{"w": 1, "x": 0, "y": 0, "z": 0}`). |
| `initial_rate_deg_s` | Optional, in the body frame (at rest). |
| `control` | Optional: `bandwidth_rad_s` (0.5), `max_slew_deg_s` (no limit) and `max_step_s` (0.1). |

Targets may be in any order, and may overlap. The camera serves the unfinished one that starts
first, even if that's already missed. [NOTES.md](NOTES.md) has the finer rules, and what else is
refused.

### The orbit, the ground and the view
An orbit's other angles are optional (0), and from -360 to 360:
- `node_deg` is eastward from inertial x to the ascending node.
- `phase_deg` is along the orbit from that node to the craft, at time 0.
- `greenwich_deg` is eastward from inertial x to longitude 0, at time 0.

With an orbit, a target may have `ground` in place of `direction`. That has `latitude_deg` (-90 to
90), `longitude_deg` (east, -180 to 180) and optionally `min_elevation_deg` (0, up to 90):

    {"name": "Tokyo Bay", "start_s": 2263, "exposure_s": 20, "tolerance_deg": 0.05,
     "ground": {"latitude_deg": 35.5, "longitude_deg": 139.9, "min_elevation_deg": 60}}

Its pointing error, in the report and the trace, is from the line between the craft and the spot at
each moment. The camera follows that line, within the wheels' limits and any `max_slew_deg_s`.

A spot is in view while the craft is at least `min_elevation_deg` above its horizon. A direction is
in view unless the ray from the craft passes inside the Earth, and with no orbit it always is. A
target that's out of view at any moment of its exposure is "missed: out of view at the start" or
"missed: went out of view at 346.631 s". That's its verdict in every flight, whatever else went
wrong, and the time is rounded down to a millisecond, whatever the step. Steering, the coils and
"Worst error" take no notice of the view.

### A limit on roll
Roll is the size of the craft's rate about the camera's axis. It isn't pointing error, and **it
isn't judged unless you limit it**, so a picture that's a smear can be "captured". To limit it, give
the target a `max_roll_deg_s` from 1e-9 to 1e9:

    {"name": "Vega", "start_s": 400, "exposure_s": 10, "direction": [0, 0, 1],
     "tolerance_deg": 0.1, "max_roll_deg_s": 0.5}

The target is then captured only if it's within both limits at every moment of its exposure. If the
roll goes over first, the verdict is "missed: rolling at the start" or "missed: rolled too fast at
217.4 s". Unless the picture is given up, the craft is steered as it is without the limit. "Worst
error" is still the pointing error. A small allowance for a peak between two steps errs toward a
miss, and a shorter `max_step_s` shrinks it.

### Giving up a picture
The craft stays on a picture to its end, even once it's lost, unless the target has `give_up`.
That's `true` or `false`, and any other value is refused, even `null`:

    {"name": "Pleiades", "start_s": 50000, "exposure_s": 12000, "direction": [0.5, 0.76, 0.41],
     "tolerance_deg": 0.05, "give_up": true}

With `true`, the picture is given up at the end of the first step of its exposure that breaks its
tolerance or its limit on roll. Each flight decides that for itself. In the example day below,
this would free the last 820 s of Pleiades in the flight without wheel D.
- The camera turns to the next target at once. With none left, it keeps to the one that it last
  served. The day lasts as long as before.
- The coils shed momentum as they do between targets, **except while another picture is being
  taken**, even one that's already missed.
- The verdict is that of any miss in that step, and "End s" is still the planned end. "Worst error"
  covers only the time until it was given up, and is shown even if the flight stops later.
- In the trace, it stops counting as `exposing` after that step, and `target` is what the camera
  serves.

Being out of view doesn't make the craft give up. It's still the verdict, if it happens at any
moment of the planned exposure.

## Two larger examples

### A whole day
In [examples/day.json](examples/day.json), a craft with four wheels has nine targets in fixed
directions, and disturbances fill its wheels. It's a good file to start your own from.

    tmp/main examples/day.json

That takes a few seconds, and the report ends with this:

    Pictures that survive the loss of any one wheel: 7 of 9
    Target      All wheels  No A      No B      No C      No D      Survives
    Tokyo Bay   captured    captured  captured  captured  captured  yes
    Mount Fuji  captured    captured  captured  captured  captured  yes
    Osaka       captured    captured  captured  captured  captured  yes
    Fukuoka     captured    captured  captured  captured  captured  yes
    Sapporo     captured    captured  captured  captured  captured  yes
    Sendai      missed      missed    missed    missed    missed    no
    Moon        captured    captured  captured  captured  captured  yes
    Pleiades    captured    missed    captured  missed    missed    no
    Naha        captured    captured  captured  captured  captured  yes

There's no time to turn to Sendai. Pleiades is a long exposure with the coils off, and a trace with
`--failed A` shows why it needs the fourth wheel: without A, wheel C fills up.

### A pass over Japan
In [examples/japan.json](examples/japan.json), the same craft flies south over Japan at 500 km, and
follows real places.

    tmp/main examples/japan.json

The report begins with this:

    All wheels working: 4 of 7 captured
    Target      Start s  End s  Tolerance °  Worst error °  Verdict
    Sapporo        2145   2165       0.0500         0.0020  captured
    Sendai         2205   2225       0.0500         0.0019  captured
    Tokyo Bay      2263   2283       0.0500         0.0018  captured
    Mount Fuji     2288   2298       0.0500         4.2813  missed: off target at the start
    Osaka          2340   2400       0.0500         0.0018  missed: went out of view at 2384.556 s
    Chichijima     2440   2460       0.0500         0.0004  captured
    Pleiades       2700   2760       0.0500         0.0011  missed: out of view at the start

Tokyo Bay passes straight below, and moves 17° during its exposure. There's no time to turn to Mount
Fuji. The craft sinks under the 30° of elevation that Osaka asks for, and the Pleiades are behind
the Earth. The four pictures survive the loss of any wheel.

## The model and its limits

### The craft and the Earth
The craft is rigid, its sensors are perfect and its wheels have no friction.

The Earth is a sphere of radius 6378.137 km, with GM 398600.4418 km³/s². It turns eastward (x toward
y) about inertial z, which is north, at 7.292115e-5 rad/s. It has no flattening, hills or air, so a
real place can be some 20 km from where the model has it. Daylight and cloud aren't judged. The
orbit is a circle that never changes. It adds no torque or field, so it's for you to give
disturbances and a field table that suit it.

### Steering
The camera turns to the next target as soon as it's free, by the shortest way, and a critically
damped proportional-derivative controller holds it there. The wheels make the torque that's nearest
to what it asks, within their limits.

To follow a spot, the controller is also given the rate and the acceleration of the line to it, so
the camera doesn't lag. On a pass straight overhead at 500 km, the examples' craft stays within
0.005°, and nearly all of its error comes from the disturbances.

### What the wheels can't do
An axis is **dead** if the root sum of squares of the working wheels' unit axes along it is under
0.0175, which is about a degree. The report warns of it, and the craft is flown without trying to
turn about it. A weak but real axis under that limit is dead too. Up to four wheels in one plane are
always under it when their unit axes are typed to two decimals, but more may need a third decimal.

The wheels leave alone a roll that they can't stop, and hold the camera on target as it rolls.
That's so when a twentieth or more of the torque for a roll would be about dead axes, or when the
wheels are full about the camera's axis. If they're only weak about it, they slow the roll with what
they have. With a dead axis that's oblique to the camera, the craft also rolls to reach its target
and to stay on it.

### The coils
The coils push against the field to shed the whole craft's momentum, and the wheels cancel their
torque. The coils are off while a picture is being taken.

While the wheels have the craft in hand, even in a turn, the coils hold back any torque that would
overfill a wheel, be too much for the wheels, or start the craft turning about a dead axis. They
shed what they can without that. They hold nothing back from a craft that's rolling or tumbling.
That's one with more momentum about its dead axes, or past its wheels' room, than 1% of what they
store, or one that they couldn't stop in `unload_time_s`.

**The coils leave no margin in a wheel.** They can leave one just full, so that a disturbance or a
turn can then cost a picture, even one that's captured with no coils.

### A craft at rest
With no disturbances, a craft that's at rest on a fixed direction stays there. If its wheels have a
dead axis, or no room or torque to spare, they then only keep it from turning, since correcting an
error could make it grow. **A small drift remains in a changing field,** because the coils hold
their dipole for a whole step. With the examples' inertia, coils and field, and the usual step of
0.1 s, it's under 0.001° in a day. It grows with the coils' torque and the square of the step, and
is greater in a lighter craft.

### Steps and accuracy
A flight is simulated in steps of at most `max_step_s`. The attitude is integrated by fourth-order
Runge-Kutta, or to eighth order while the craft spins fast. With no torque, a wobble keeps its size
over a day to a part in 1,000, unless it's under 0.0001°.

**The limit on spin** is 200 rad/s, about 32 turns a second, above which the flight stops with a
warning. That's measured as if all of the craft's energy were on its lightest axis, and twice the
wheels' momentum over that axis's moment is added. So with idle wheels, a turn a second is flown
about any axis, unless one moment is over 1,000 times another.

**The field is taken to change little within a step,** as it does in any orbit. The step doesn't
shorten for the table's samples, so a table that swings within one gives the wrong shedding, with no
warning. For such a table, set `max_step_s` well under the time between its samples.

**Once a turn fills a wheel, later verdicts can depend on `max_step_s`,** with no warning. If a
flight's peak wheel momentum is 100%, fly it again with another step before you trust them.

## What's proved, and what's only tested
A rule that's proved has been checked by the compiler for every mission. One that's only tested has
held for the cases that were tried. `stet prove` checks the proofs, and `stet test --scripts` runs
the tests.

The proofs are about the mission as it was read, and the craft as it's simulated, in every run that
reaches a result. Two gaps are shared by the rules below:
- **That the simulated craft moves as a real one would is only tested.**
- **Pictures are judged by readings.** A step's reading is its worst pointing error and roll, with
  an allowance for a peak between its ends. That the allowance is big enough, and that it adds at
  most 2% plus 0.001° to the error, are only tested. A picture that's nearer than that to its
  tolerance can be missed, or given up.

### What's proved
- **Capture.** A target is captured exactly when it's found to be in view, and its whole exposure
  has readings, all within its tolerance and any limit on its roll. If it's captured, the camera was
  within that tolerance at the start and the end of every step of the exposure. Working out the
  direction to a spot is only tested.
- **View.** With an orbit, a target is captured only if every moment of its exposure passed a check
  of the view. One that fails is missed for that in every flight, even one that stops. The miss is
  "at the start" if it's out of view then, and is otherwise timed where the check first fails,
  rounded down to a millisecond. The check's geometry and its allowances are only tested.
- **Roll.** If a target with a limit is captured, the roll was within it, apart from rounding, at
  the start and the end of every step of the exposure. That the limit changes only verdicts, where
  no picture may be given up, is only tested.
- **Why it was missed.** If a target was in view and a reading broke either limit, the first that
  did gives the time of the miss. The roll is blamed only if that reading was on target.
- **Giving up.** A picture is given up exactly when its target allows that and a reading has broken
  either limit. It's then never captured, and its worst error stays as it was. That the day lasts as
  long, and that `give_up` changes nothing until it's used, are only tested.
- **The order of targets.** Of the pictures that are neither over nor given up, the one that starts
  first is chosen for the camera. Steering to it, and the choice when none is left, are only tested.
- **One verdict.** There's a flight with all wheels and one without each, and each has exactly one
  verdict for each target. Every exposure is watched to its end or given up, unless the flight stops
  because the craft is judged too fast to follow. That judgment is only tested.
- **Wheels.** A failed wheel is never commanded, and has no torque or momentum. No wheel's torque or
  momentum goes past the mission's limit for it. Apart from rounding, a step changes a wheel's
  momentum by just its torque times the step's duration.
- **Coils.** They're off in any step that overlaps an exposure, unless that picture was given up
  before the step. In every other step they're allowed on. That they then shed momentum, and keep
  within their limits, is only tested.
- **Momentum.** The craft starts with the momentum of its body and its working wheels, and each step
  is worked out from what its wheels and coils really did. With no disturbances and the coils off,
  the total never changes, unless the arithmetic breaks down into NaN. Adding up the total, and how
  much the disturbances and the coils add to it, are only tested.
- **Survival.** A picture survives exactly when it's captured with all wheels and without each one.
- **The printed report.** It has a table for every flight, with one row for each target. The row
  says "captured" if the target was, and otherwise "missed". The table of survivors says the same,
  and "yes" just where every flight captured it. If a flight was found to have a dead axis, the
  report warns of it. Finding dead axes is only tested. So are the report's headings, which name the
  failed wheel, its counts and figures, the words for why a target was missed, and the layout of the
  rows.

### What else is only tested
- **Whole flights.** The commands of flights of up to ten seconds, at low rates, are replayed in a
  separate model of Euler's equations with shorter steps. That checks the attitude, the momentum,
  the wheels' limits, the verdicts on roll and view, and when pictures are given up. It also checks
  that no worst error, from a direction or a spot, is under the model's by more than 1e-6 rad, or
  over it by more than 2% plus 0.001°.
- **Motion.** The motion and the peaks between steps are compared with exact solutions. A free
  wobble is seen to keep its size for half a day in two tops, and for 1,000 steps in bodies of any
  shape.
- **Steps.** Tests cover the choice of a step, and check that figures from all over the file's
  ranges don't crash a flight or outrun its step.
- **The ground and the view.** The orbit, the line to a spot and the time at which the view is lost
  are compared with a separate model. The camera is seen to follow a spot without lag, and within
  `max_slew_deg_s`.
- **Steering.** Tests cover the controller, the sharing of torque among the wheels, and the slowing
  of wheels that spin against each other. They check that a roll that the wheels can't stop doesn't
  spoil the pointing, for bodies of any shape.
- **Failed wheels and dead axes.** A flight with a failed wheel is compared with that of a craft
  that never had it. Dead axes are checked against exact arithmetic, on both sides of the limit, and
  for rounded figures.
- **Coils and rest.** Tests check that the coils start no craft at rest turning, and hold back no
  more than that takes. With no disturbances, a craft at rest is seen to stay within 0.001° of its
  direction for ten minutes.
- **Giving up.** A flight that gives pictures up is seen to take the same steps as one in which
  they're cut short by hand.
- **The command.** Tests cover reading the file, the exit codes, and the trace with its warnings.

Nothing proves that a flight ends, or that it can't panic. It's checked at run time that each
wheel's command and the attitude are finite, that each step moves time forward, that the field's
table covers it, and that a spot has an orbit.
