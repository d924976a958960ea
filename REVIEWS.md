# Reviews

Both bugs below have since been fixed. So have the first review's question 2, and the second's 1 and
2. The owner settled the other questions as the program stood.

## 2027-01-07, after giving up a picture (41ed9bc)

### Bug: a spinning craft's wobble fades by itself, and a picture that's off target is captured
    {"inertia_kg_m2": [[2, 0, 0], [0, 2, 0], [0, 0, 3.8]],
     "wheels": [],
     "coils": {"max_dipole_am2": [0, 0, 0]},
     "field": {"samples": [{"time_s": 0, "nanotesla": [0, 0, 30000]}]},
     "initial_rate_deg_s": [20, 0, 360],
     "targets": [
       {"name": "Early", "start_s": 600, "exposure_s": 30, "direction": [40, 0, 1368], "tolerance_deg": 1.5},
       {"name": "Late", "start_s": 86000, "exposure_s": 30, "direction": [40, 0, 1368], "tolerance_deg": 1.5}]}

**The right answer** is that both are missed. This is a rigid, symmetric top with no torque on it,
and both targets lie along its momentum. So the camera circles them at atan(40 / 1368) = 1.6748° for
ever, and is never within 1.5°. SPEC.md and rule 1 of NOTES.md forbid a capture, and NOTES.md says
that the worst error errs on the high side.

**The program** captures Late. It warns of the dead axes, but of nothing else:

    Early       600    630       1.5000         1.8384  missed: off target at the start
    Late      86000  86030       1.5000         1.3026  captured

- With `--trace 20000s`, the error falls from 1.6748° to 1.2128°, and the rate, which should be
  steady, from 360.555 to 360.364°/s.
- With `"control": {"max_step_s": 0.001}`, both are missed, at 1.6848°.
- With one wheel along z (0.02 N·m, 0.4 N·m·s), Late is captured in both flights, and "survives".
- It goes the other way too. With moments of 2.5, 2.5 and 1.9, and a rate of `[8.208, 0, 360]`, the
  worst error from the momentum grows from 1.8492° to 2.0083° in a day. The true one is 1.7184°.
- I saw it only in a craft whose wheels can't steer the camera. It took a spin of about 120°/s, and
  most of a day, for a worst error to fall under the true one.

### For the owner to decide
README.md or NOTES.md names each of these, so they aren't counted as bugs. I saw each one. Unless
it says otherwise, the craft has moments of 2, and wheels of 0.02 N·m and 0.4 N·m·s along x, y and z.
1. **A working roll wheel can cost a picture.** Give wheel z 0.002 N·m and 0.01 N·m·s, and start
   with a roll of 5°/s. A target 45° away at 100 s is missed by 34.5° with all wheels, and captured
   once z has failed. Should pointing come before stopping the roll?
2. **The allowance between steps can miss, and give up, a good picture.** The top above, at
   `[3, 0, 60]`, stays 1.5074° from `[6, 0, 228]`. With a tolerance of 1.6° it's missed at once, at
   1.6579°. A `max_step_s` of 0.01 captures it. Is that lost enough to give up?
3. **A target that's behind the Earth holds the camera and keeps the coils off,** even with
   `give_up`. One from 100 to 400 s cost the target at 405 s, which is captured without it.
4. **A lost picture without `give_up` undoes an overlapping one's** (the open question in NOTES.md).
   In test/give_up.sh's day, add a copy of Pleiades without it, and Vega is missed by 38° again.
5. **A field that swings within a step gives a wrong verdict, with no warning.** With 50 A·m² coils,
   0.3 N·m·s in wheel x and a field that reverses every 0.05 s, the coils fill the wheel and the
   picture is missed. At a step of 0.001 s it's captured. No orbit has such a field.
6. **A smear is "captured" unless roll is limited,** as at about 49°/s for 1,000 s.
7. **A craft with a dead axis may not try at all.** With wheels y and z only, it sat 45° from
   `[0, 1, 1]` for 3,000 s, though a roll and a turn would reach it. The dead axis is reported.
8. **A huge torque that means "no limit"** (1e6 N·m) stops the flight at 0 s, with a warning that
   the craft "moves too fast", though it's at rest.

### What I tried, and found right
- 1,500 random missions of up to 350 s, with 1 to 6 wheels, spots, overlaps, roll limits and giving
  up. I replayed their traces in a model of my own, and compared verdicts, worst errors, the view,
  the wheels' limits, the target served and when the coils were on. Three misses came from the
  allowance (2 above). One tumble at 7°/s, in steps of 1 s, showed 99.6112° for a true 99.6180°.
- 3,500 random craft with ample time to turn, of moments from 0.007 to 120 kg·m². All settled, if
  their wheels had three axes and room for the momentum.
- Targets straight behind and nearly so, tolerances down to 1e-9°, times from a microsecond to 2e9 s,
  inertias scaled by 1e-9 to 1e6, and the pass over Japan with a `max_step_s` from 0.01 to 10.
- A file that's empty, cut short, doubled, linked or begun with a byte order mark, repeated members,
  nulls, infinities, Japanese names and ones with commas, bad options, the report as input, and a
  full disk.
- Speed: 60 wheels for 783 s take 5 s, and 100 exposures that all last the whole day take 28 s.

## 2027-01-07, a second look at the same code (3082b5b)

### Bug: with the roll wheel failed, the other wheels push the camera off its target
    {"inertia_kg_m2": [[2.4, 0.05, -0.02], [0.05, 2.6, 0.04], [-0.02, 0.04, 1.9]],
     "wheels": [
       {"name": "X", "axis": [1, 0, 0], "max_torque_nm": 0.02, "max_momentum_nms": 0.4},
       {"name": "Y", "axis": [0, 1, 0], "max_torque_nm": 0.02, "max_momentum_nms": 0.4},
       {"name": "Z", "axis": [0, 0, 1], "max_torque_nm": 0.02, "max_momentum_nms": 0.4}],
     "coils": {"max_dipole_am2": [0, 0, 0]},
     "field": {"samples": [{"time_s": 0, "nanotesla": [0, 0, 30000]}]},
     "disturbances": [{"torque_nm": [0, 0, 1e-5], "frame": "body"}],
     "targets": [{"name": "Star", "start_s": 0, "exposure_s": 3600, "direction": [0, 0, 1], "tolerance_deg": 0.05}]}

**The right answer** is that Star is captured without Z, and survives. The camera starts on target,
and the only disturbance rolls it, up to 1.09°/s. Roll isn't pointing error, and README.md says that
a craft with a dead axis "is flown without trying to turn about it". My own model of this craft and
controller, flown that way, stays within 0.00003°, with X and Y under 1% full. So this isn't the
cost of stopping a roll that NOTES.md names, where a wheel is weak or full.

**The program** misses it without Z, and says that 0 of 1 survive:

    Star          0   3600       0.0500         0.0771  missed: drifted off at 2333.3 s

- At a steady roll of 2°/s, with no disturbance, the camera is held 0.141° off all day. A
  `max_step_s` of 0.001 doesn't help. With the inertia's xz and yz parts at 0, the error is 0.0000°.
- Start that craft with 0.000698132 N·m·s in X and -0.001396263 in Y, so that it needs no torque to
  stay on target. The wheels still drive it off, and a picture at 600 s is missed. Limit their torque
  to 1e-9 N·m, and it's captured.
- In examples/day.json with these three wheels, the flight without Z misses the Moon, at 0.0627°.
  With xz and yz at 0, that's 0.0017°.

### For the owner to decide
These follow from rules in README.md or NOTES.md, so they aren't counted as bugs, but neither file
warns of them. The craft has moments of 2 and the three wheels above, and there's no disturbance.
1. **The coils can fill a wheel, and tumble a craft that was on target.** Start each wheel at 0.36
   N·m·s, in a steady field of `[30000, 11000, 11000]` nT. With no coils, `[0, 0, 1]` is captured at
   600 s. With 5 A·m² coils, X fills, and it's missed by 89.6° with all wheels working. SPEC.md has
   the coils slow the wheels. Should they hold back when that would overfill one?
2. **The coils turn the craft about a dead axis.** Start each wheel at 0.04 N·m·s, in the example
   day's field. With no coils, that same picture survives. With them, it's missed by 23.0° without X.
3. **Once a turn fills a wheel, the verdict can depend on the step, with no warning.** Start each
   wheel at 0.3 N·m·s, with no coils and a `max_slew_deg_s` of 2. `[1, 0, -1]` at 600 s is missed by
   120° at a `max_step_s` of 0.1, captured at 0.02, and missed by 121° at 0.002. Should the report
   flag a verdict that follows a full wheel?

### What I tried, and found right
- 800 random missions with four or six wheels, often of unequal sizes, and with spots and directions.
  I flew each again with its body frame turned, wheel axes reversed, and wheels and targets shuffled.
  Worst errors matched to 0.0002° in all but 23 rows, where they differed by under 0.25°. None
  crashed, and no picture was on target without each wheel, yet off it with all of them.
- The same missions at a step of 0.02 s. Five rows went from well on target to well off it, or back.
  The three that I traced had filled a wheel (3 above). The example day has seven survivors, and the
  same verdicts on Pleiades, with a `max_step_s` of 0.02, 0.1 and 1.
- A stationary orbit with spots 1e-9° each side of the horizon, passes over the pole from 100 km to
  1e6 km, and an orbit at 2e9 s.
- Inertias of rods and plates, vectors of the wrong size, fields that vanish or end a microsecond
  short, decimal times, and names with a leading dash, joiners or wide spaces given to `--failed`.
- Speed: the example day takes 6 s with 864,001 field samples, 23 s with 40 disturbances, and 39 s
  for a craft with moments of 0.002 kg·m² and half-full wheels.
