// Giving up a picture. replay.tests also checks this in generated flights.
import math
import vectors { vec3 }
import server/scenarios
import ./commands { adrift_report, printed, refusal, run_adrift, run_sphere, with_tool }
import ./environment { Disturbance }
import ./exposure { Target }
import ./flight { Flight, fly, fly_watched }
import ./geometry { x_axis, y_axis, z_axis, zero }
import ./mission { Mission }
import ./samples {
  equatorial, giving_up, low_orbit, quiet_mission, spot_below, target_at, target_on, verdicts,
}

fn Flight.ends(self) -> List<Duration> { @exposures.map(exposure => exposure.watched_until) }

// Without the skewed wheel, X is full after 200 s.
test "each flight decides for itself to give a picture up, as the step that loses it ends" {
  var mission = quiet_mission([target_at(0s, 230s, z_axis)])
  mission.environment.disturbances = [Disturbance { torque: x_axis * 1e-3, frame: :body }]
  mission.tuning.bandwidth = 1.0
  [:drifted(time)] = verdicts(fly(mission, 3)) else panic("it drifts off")

  mission.targets[0].may_give_up = true
  (kept, lost) = (fly(mission, none), fly(mission, 3))
  expect verdicts(kept) == [:captured] and kept.ends() == [230s]
  expect verdicts(lost) == [:drifted(time)] and lost.ends() == [time + 100ms]
}

test "a picture that's given up in its last step isn't captured" {
  flight = fly(quiet_mission([giving_up(target_at(0s, 100ms, x_axis))]), none)
  expect verdicts(flight) == [:late] and flight.ends() == [100ms]
}

// A run of steps in which the camera served one target, and the coils were on or off.
data Spell { until: Duration, aim: Size, is_shedding: Bool }

fn spells_of(targets: [Target]) -> List<Spell> {
  var mission = quiet_mission(targets), spells = List<Spell>()
  mission.wheels[0].initial_momentum = 0.1
  mission.coils.max_dipole = vec3(50.0, 50.0, 50.0)
  _ = fly_watched(mission, none, (craft, stretch) => {
    spells.insert(0, Spell {
      until: craft.time,
      aim: stretch.aim,
      is_shedding: craft.dipole != zero,
    })
  })

  spells.dedup_by(spell => (spell.aim, spell.is_shedding))
  spells.reversed()
}

test "after a picture is given up, the coils still stop for another, even one that's missed" {
  other = target_at(10s, 20s, each(z_axis, -z_axis))
  expect spells_of([giving_up(target_at(0s, 30s, x_axis)), other]) == [
    Spell { until: 100ms, aim: 0, is_shedding: false },
    Spell { until: 10s, aim: 1, is_shedding: true },
    Spell { until: 20s, aim: 1, is_shedding: false },
    Spell { until: 30s, aim: 1, is_shedding: true },
  ]
}

test "the camera never turns to a picture that was given up while it served another" {
  expect spells_of([giving_up(target_at(5s, 30s, x_axis)), target_at(0s, 10s, z_axis)]) == [
    Spell { until: 10s, aim: 1, is_shedding: false },
    Spell { until: 30s, aim: 1, is_shedding: true },
  ]
}

test "two pictures can be given up in one step, and the day lasts until the later one's end" {
  targets = [target_at(0s, 10s, x_axis), target_at(0s, 30.05s, y_axis)]
  expect spells_of(targets.map(giving_up)) == [
    Spell { until: 100ms, aim: 0, is_shedding: false },
    Spell { until: 30.05s, aim: 0, is_shedding: true },
  ]
}

test "with no target left, the camera goes on following the spot that it last served" {
  spot = spot_below(low_orbit, 200s)
  mission = Mission { ..quiet_mission([giving_up(target_on(0s, 200s, spot))]), orbit: low_orbit }
  var error = math.pi
  flight = fly_watched(mission, none, (craft, _) => {
    error = craft.view().error(low_orbit.sightline(spot, craft.time).direction)
  })

  expect flight.ends() == [100ms] and error < 1e-5
}

// The craft starts on x, so a star along -x is hidden, and one along -y sets at 346.63196 s.
test "the view doesn't give a picture up, and is the verdict even if it's lost after that" {
  targets = [
    target_at(0s, 400s, -y_axis),
    target_at(0s, 400s, -x_axis),
    Target { ..target_at(0s, 400s, -y_axis), tolerance: math.pi },
    Target { ..target_at(0s, 400s, -x_axis), tolerance: math.pi },
  ]
  var mission = quiet_mission(targets.map(giving_up))
  mission.orbit = equatorial
  flight = fly(mission, none)
  expect verdicts(flight) == [:left_view(346.631s), :hidden, :left_view(346.631s), :hidden]
  expect flight.ends() == [100ms, 100ms, 400s, 400s]
}

test "giving up a picture frees the camera for the next" with scenarios {
  with_tool(() => {
    members = """
      "wheels": [\{"name": "Y", "axis": [0, 1, 0], "max_torque_nm": 0.01, "max_momentum_nms": 0.2}],
      "coils": \{"max_dipole_am2": [0, 0, 0]},
      "targets": [
        \{"name": "Sirius", "start_s": 0, "exposure_s": 90, "direction": [1, 0, 0], "tolerance_deg": 0.1, "give_up": true},
        \{"name": "Vega", "start_s": 90, "exposure_s": 10, "direction": [-1, 0, 3], "tolerance_deg": 0.1, "give_up": true}
      ]
      """
    expect run_sphere(members) == printed([
      "All wheels working: 1 of 2 captured",
      "WARNING: the wheels can't turn the craft about all three axes. They make torque only about body axis [0, 1, 0].",
      "Target  Start s  End s  Tolerance °  Worst error °  Verdict",
      "Sirius        0     90       0.1000        90.0007  missed: off target at the start",
      "Vega         90    100       0.1000         0.0000  captured",
      "Peak wheel momentum: Y 31%. Stored at the end: 0.0000 N·m·s.",
      "",
      "Wheel Y failed: 0 of 2 captured",
      "WARNING: the wheels can't turn the craft about all three axes. They make no torque at all.",
      "Target  Start s  End s  Tolerance °  Worst error °  Verdict",
      "Sirius        0     90       0.1000        90.0000  missed: off target at the start",
      "Vega         90    100       0.1000        18.4349  missed: off target at the start",
      "",
      "Pictures that survive the loss of any one wheel: 0 of 2",
      "Target  All wheels  No Y    Survives",
      "Sirius  missed      missed  no",
      "Vega    captured    missed  no",
      "WARNING: the craft can't turn about all three axes without any one of: Y.",
    ])
    expect run_sphere(members.replace("true", "false")) == printed([
      "All wheels working: 0 of 2 captured",
      "WARNING: the wheels can't turn the craft about all three axes. They make torque only about body axis [0, 1, 0].",
      "Target  Start s  End s  Tolerance °  Worst error °  Verdict",
      "Sirius        0     90       0.1000        90.0007  missed: off target at the start",
      "Vega         90    100       0.1000       108.4357  missed: off target at the start",
      "Peak wheel momentum: Y 71%. Stored at the end: 0.1000 N·m·s.",
      "",
      "Wheel Y failed: 0 of 2 captured",
      "WARNING: the wheels can't turn the craft about all three axes. They make no torque at all.",
      "Target  Start s  End s  Tolerance °  Worst error °  Verdict",
      "Sirius        0     90       0.1000        90.0000  missed: off target at the start",
      "Vega         90    100       0.1000        18.4349  missed: off target at the start",
      "",
      "Pictures that survive the loss of any one wheel: 0 of 2",
      "Target  All wheels  No Y    Survives",
      "Sirius  missed      missed  no",
      "Vega    missed      missed  no",
      "WARNING: the craft can't turn about all three axes without any one of: Y.",
    ])
  })
}

test "the coils shed momentum for the rest of a picture that's given up" with scenarios {
  with_tool(() => {
    members = """
      "wheels": [\{"name": "X", "axis": [1, 0, 0], "max_torque_nm": 0.01, "max_momentum_nms": 0.2, "initial_momentum_nms": 0.1}],
      "coils": \{"max_dipole_am2": [50, 50, 50], "unload_time_s": 100},
      "targets": [
        \{"name": "Sirius", "start_s": 0, "exposure_s": 200, "direction": [0, 1, 10], "tolerance_deg": 0.1, "give_up": true}
      ]
      """
    expect run_sphere(members) == printed([
      "All wheels working: 0 of 1 captured",
      "WARNING: the wheels can't turn the craft about all three axes. They make torque only about body axis [1, 0, 0].",
      "Target  Start s  End s  Tolerance °  Worst error °  Verdict",
      "Sirius        0    200       0.1000         5.7113  missed: off target at the start",
      "Peak wheel momentum: X 64%. Stored at the end: 0.0135 N·m·s.",
      "",
      "Wheel X failed: 0 of 1 captured",
      "WARNING: the wheels can't turn the craft about all three axes. They make no torque at all.",
      "Target  Start s  End s  Tolerance °  Worst error °  Verdict",
      "Sirius        0    200       0.1000         5.7106  missed: off target at the start",
      "",
      "Pictures that survive the loss of any one wheel: 0 of 1",
      "Target  All wheels  No X    Survives",
      "Sirius  missed      missed  no",
      "WARNING: the craft can't turn about all three axes without any one of: X.",
    ])
  })
}

test "a picture's worst error covers only the time until it's given up" with scenarios {
  with_tool(() => {
    members = """
      "initial_rate_deg_s": [0.02, 0, 0],
      "targets": [
        \{"name": "Vega", "start_s": 0, "exposure_s": 60, "direction": [0, 0, 1], "tolerance_deg": 0.105, "give_up": true}
      ]
      """
    expect run_adrift(members) == adrift_report(0, [
      "Vega          0     60       0.1050         0.1060  missed: drifted off at 5.2 s",
    ])
  })
}

test "a picture is given up for its roll too" with scenarios {
  with_tool(() => {
    members = """
      "wheels": [\{"name": "Z", "axis": [0, 0, 1], "max_torque_nm": 0.01, "max_momentum_nms": 0.2}],
      "coils": \{"max_dipole_am2": [50, 50, 50], "unload_time_s": 100},
      "initial_rate_deg_s": [0, 0, 2],
      "targets": [
        \{"name": "Vega", "start_s": 0, "exposure_s": 200, "direction": [0, 0, 1], "tolerance_deg": 0.1, "max_roll_deg_s": 0.5, "give_up": true}
      ]
      """
    expect run_sphere(members) == printed([
      "All wheels working: 0 of 1 captured",
      "WARNING: the wheels can't turn the craft about all three axes. They make torque only about body axis [0, 0, 1].",
      "Target  Start s  End s  Tolerance °  Worst error °  Verdict",
      "Vega          0    200       0.1000         0.0000  missed: rolling at the start",
      "Peak wheel momentum: Z 32%. Stored at the end: 0.0094 N·m·s.",
      "",
      "Wheel Z failed: 0 of 1 captured",
      "WARNING: the wheels can't turn the craft about all three axes. They make no torque at all.",
      "Target  Start s  End s  Tolerance °  Worst error °  Verdict",
      "Vega          0    200       0.1000         0.0000  missed: rolling at the start",
      "",
      "Pictures that survive the loss of any one wheel: 0 of 1",
      "Target  All wheels  No Z    Survives",
      "Vega    missed      missed  no",
      "WARNING: the craft can't turn about all three axes without any one of: Z.",
    ])
  })
}

test "being out of view doesn't give a picture up" with scenarios {
  with_tool(() => {
    members = """
      "wheels": [\{"name": "Z", "axis": [0, 0, 1], "max_torque_nm": 0.01, "max_momentum_nms": 0.2, "initial_momentum_nms": 0.1}],
      "coils": \{"max_dipole_am2": [50, 50, 50], "unload_time_s": 100},
      "camera_axis": [-1, 0, 0],
      "orbit": \{"altitude_km": 500, "inclination_deg": 0},
      "targets": [
        \{"name": "Spica", "start_s": 0, "exposure_s": 100, "direction": [-1, 0, 0], "tolerance_deg": 0.1, "give_up": true}
      ]
      """
    expect run_sphere(members) == printed([
      "All wheels working: 0 of 1 captured",
      "WARNING: the wheels can't turn the craft about all three axes. They make torque only about body axis [0, 0, 1].",
      "Target  Start s  End s  Tolerance °  Worst error °  Verdict",
      "Spica         0    100       0.1000         0.0000  missed: out of view at the start",
      "Peak wheel momentum: Z 50%. Stored at the end: 0.1000 N·m·s.",
      "",
      "Wheel Z failed: 0 of 1 captured",
      "WARNING: the wheels can't turn the craft about all three axes. They make no torque at all.",
      "Target  Start s  End s  Tolerance °  Worst error °  Verdict",
      "Spica         0    100       0.1000         0.0000  missed: out of view at the start",
      "",
      "Pictures that survive the loss of any one wheel: 0 of 1",
      "Target  All wheels  No Z    Survives",
      "Spica   missed      missed  no",
      "WARNING: the craft can't turn about all three axes without any one of: Z.",
    ])
  })
}

test "a trace shows the next target, and no exposure, once a picture is given up" with scenarios {
  with_tool(() => {
    members = """
      "targets": [
        \{"name": "Sirius", "start_s": 0.1, "exposure_s": 0.3, "direction": [1, 0, 0], "tolerance_deg": 0.1, "give_up": true},
        \{"name": "Vega", "start_s": 0.5, "exposure_s": 0.1, "direction": [0, 0, 1], "tolerance_deg": 0.1, "give_up": true}
      ]
      """
    rows = [
      "time_s,target,exposing,error_deg,rate_deg_s,dipole_x_am2,dipole_y_am2,dipole_z_am2",
      "0.1,Sirius,0,90,0,0,0,0",
      "0.2,Sirius,1,90,0,0,0,0",
      "0.3,Vega,0,0,0,0,0,0",
      "0.4,Vega,0,0,0,0,0,0",
      "0.5,Vega,0,0,0,0,0,0",
      "0.6,Vega,1,0,0,0,0,0",
    ]
    warning = "wheelday: WARNING: the wheels can't turn the craft about all three axes. They make no torque at all.\n"
    expect run_adrift(members, "- --trace 100ms") == printed(rows, stderr: warning)
  })
}

test "a give_up that isn't true or false is refused" with scenarios {
  with_tool(() => {
    members = """
      "targets": [
        \{"name": "Vega", "start_s": 0, "exposure_s": 10, "direction": [0, 0, 1], "tolerance_deg": 0.1},
        \{"name": "Deneb", "start_s": 20, "exposure_s": 10, "direction": [0, 0, 1], "tolerance_deg": 0.1, "give_up": "yes"}
      ]
      """
    expect run_adrift(members) == refusal("targets[1].give_up must be true or false")
  })
}
