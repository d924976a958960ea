// These tests run the real main on a simulated machine.
import server/scenarios { CommandResult, run_command, start_command, write_file }
import ./commands { adrift_report, printed, refusal, run_adrift, run_sphere, with_tool }
import ./samples { drift_file, small_file }

const small_report: Str = embed "../test/small_report.txt"

test "the report has each flight, its dead axes and the pictures that survive" with scenarios {
  with_tool(() => {
    expect run_command("small.json") == CommandResult { stdout: small_report }
    expect run_command("-", input: small_file) == CommandResult { stdout: small_report }
  })
}

const drift_report: Str = embed "../test/drift_report.txt"

// The figures can be checked by hand. The camera is held off by 0.001 N·m / (2 kg·m² × 1 s⁻²),
// which is 0.0286°. Without the spare, X is full at 200 s, and the camera then falls away at 0.0005
// rad/s². So it passes 0.1° after 2.23 s, and has reached 1.4611° when the exposure ends.
test "a picture that drifts off is printed as missed, and doesn't survive" with scenarios {
  with_tool(() => {
    expect run_command("-", input: drift_file) == CommandResult { stdout: drift_report }
  })
}

const flat_file: Str = embed "../test/flat.json"
const flat_report: Str = embed "../test/flat_report.txt"

test "wheels in one plane are reported when they're typed to two decimals" with scenarios {
  with_tool(() => {
    expect run_command("-", input: flat_file) == CommandResult { stdout: flat_report }
  })
}

const leaning_file: Str = embed "../test/leaning.json"
const leaning_report: Str = embed "../test/leaning_report.txt"
const leaning_more_report: Str = embed "../test/leaning_more_report.txt"

// The root sum of squares of four leans is 0.0172 in the first file, and 0.018 in the second.
test "a weak axis is reported if it's just under the limit, and not if it's just over"
    with scenarios {
  with_tool(() => {
    expect run_command("-", input: leaning_file) == CommandResult { stdout: leaning_report }
    expect run_command("-", input: leaning_file.replace("0.0086", "0.009"))
      == CommandResult { stdout: leaning_more_report }
  })
}

// The craft starts with its camera along x, and the torque turns it at 0.0005 rad/s².
test "a mission in a named file starts at its attitude, and is turned by an inertial torque"
    with scenarios {
  with_tool(() => {
    write_file(
      "plans/day.json",
      """
        \{
          "inertia_kg_m2": [[2, 0, 0], [0, 2, 0], [0, 0, 2]],
          "wheels": [],
          "coils": \{"max_dipole_am2": [0, 0, 0]},
          "field": \{"samples": [\{"time_s": 0, "nanotesla": [0, 30000, 0]}]},
          "initial_attitude": \{"w": 1, "x": 0, "y": 1, "z": 0},
          "disturbances": [\{"torque_nm": [0, 0, 0.001], "frame": "inertial"}],
          "targets": [
            \{"name": "Early", "start_s": 0, "exposure_s": 5, "direction": [1, 0, 0], "tolerance_deg": 1},
            \{"name": "Long", "start_s": 0, "exposure_s": 10, "direction": [1, 0, 0], "tolerance_deg": 1}
          ]
        }
        """,
    )
    expect run_command("plans/day.json") == adrift_report(1, [
      "Early         0      5       1.0000         0.3582  captured",
      "Long          0     10       1.0000         1.4325  missed: drifted off at 8.3 s",
    ])
  })
}

test "a limit on slew makes the camera late for a target" with scenarios {
  with_tool(() => {
    members = """
      "wheels": [\{"name": "Y", "axis": [0, 1, 0], "max_torque_nm": 0.01, "max_momentum_nms": 0.2}],
      "coils": \{"max_dipole_am2": [0, 0, 0]},
      "control": \{"max_slew_deg_s": 1},
      "targets": [
        \{"name": "Soon", "start_s": 60, "exposure_s": 5, "direction": [1, 0, 0], "tolerance_deg": 0.1},
        \{"name": "Later", "start_s": 150, "exposure_s": 5, "direction": [1, 0, 0], "tolerance_deg": 0.1}
      ]
      """
    expect run_sphere(members) == printed([
      "All wheels working: 1 of 2 captured",
      "WARNING: the wheels can't turn the craft about all three axes. They make torque only about body axis [0, 1, 0].",
      "Target  Start s  End s  Tolerance °  Worst error °  Verdict",
      "Soon         60     65       0.1000        31.8744  missed: off target at the start",
      "Later       150    155       0.1000         0.0000  captured",
      "Peak wheel momentum: Y 17%. Stored at the end: 0.0000 N·m·s.",
      "",
      "Wheel Y failed: 0 of 2 captured",
      "WARNING: the wheels can't turn the craft about all three axes. They make no torque at all.",
      "Target  Start s  End s  Tolerance °  Worst error °  Verdict",
      "Soon         60     65       0.1000        90.0000  missed: off target at the start",
      "Later       150    155       0.1000        90.0000  missed: off target at the start",
      "",
      "Pictures that survive the loss of any one wheel: 0 of 2",
      "Target  All wheels  No Y    Survives",
      "Soon    missed      missed  no",
      "Later   captured    missed  no",
      "WARNING: the craft can't turn about all three axes without any one of: Y.",
    ])
  })
}

test "giving up a picture frees the camera for the next" with scenarios {
  with_tool(() => {
    members = """
      "wheels": [\{"name": "Y", "axis": [0, 1, 0], "max_torque_nm": 0.01, "max_momentum_nms": 0.2}],
      "coils": \{"max_dipole_am2": [0, 0, 0]},
      "targets": [
        \{"name": "Sirius", "start_s": 0, "exposure_s": 90, "direction": [1, 0, 0], "tolerance_deg": 0.1, "give_up": true},
        \{"name": "Vega", "start_s": 90, "exposure_s": 10, "direction": [-1, 0, 3], "tolerance_deg": 0.1, "give_up": true}
      ]
      """
    expect run_sphere(members) == printed([
      "All wheels working: 1 of 2 captured",
      "WARNING: the wheels can't turn the craft about all three axes. They make torque only about body axis [0, 1, 0].",
      "Target  Start s  End s  Tolerance °  Worst error °  Verdict",
      "Sirius        0     90       0.1000        90.0007  missed: off target at the start",
      "Vega         90    100       0.1000         0.0000  captured",
      "Peak wheel momentum: Y 31%. Stored at the end: 0.0000 N·m·s.",
      "",
      "Wheel Y failed: 0 of 2 captured",
      "WARNING: the wheels can't turn the craft about all three axes. They make no torque at all.",
      "Target  Start s  End s  Tolerance °  Worst error °  Verdict",
      "Sirius        0     90       0.1000        90.0000  missed: off target at the start",
      "Vega         90    100       0.1000        18.4349  missed: off target at the start",
      "",
      "Pictures that survive the loss of any one wheel: 0 of 2",
      "Target  All wheels  No Y    Survives",
      "Sirius  missed      missed  no",
      "Vega    captured    missed  no",
      "WARNING: the craft can't turn about all three axes without any one of: Y.",
    ])
    expect run_sphere(members.replace("true", "false")) == printed([
      "All wheels working: 0 of 2 captured",
      "WARNING: the wheels can't turn the craft about all three axes. They make torque only about body axis [0, 1, 0].",
      "Target  Start s  End s  Tolerance °  Worst error °  Verdict",
      "Sirius        0     90       0.1000        90.0007  missed: off target at the start",
      "Vega         90    100       0.1000       108.4357  missed: off target at the start",
      "Peak wheel momentum: Y 71%. Stored at the end: 0.1000 N·m·s.",
      "",
      "Wheel Y failed: 0 of 2 captured",
      "WARNING: the wheels can't turn the craft about all three axes. They make no torque at all.",
      "Target  Start s  End s  Tolerance °  Worst error °  Verdict",
      "Sirius        0     90       0.1000        90.0000  missed: off target at the start",
      "Vega         90    100       0.1000        18.4349  missed: off target at the start",
      "",
      "Pictures that survive the loss of any one wheel: 0 of 2",
      "Target  All wheels  No Y    Survives",
      "Sirius  missed      missed  no",
      "Vega    missed      missed  no",
      "WARNING: the craft can't turn about all three axes without any one of: Y.",
    ])
  })
}

test "the coils shed momentum for the rest of a picture that's given up" with scenarios {
  with_tool(() => {
    members = """
      "wheels": [\{"name": "X", "axis": [1, 0, 0], "max_torque_nm": 0.01, "max_momentum_nms": 0.2, "initial_momentum_nms": 0.1}],
      "coils": \{"max_dipole_am2": [50, 50, 50], "unload_time_s": 100},
      "targets": [
        \{"name": "Sirius", "start_s": 0, "exposure_s": 200, "direction": [0, 1, 10], "tolerance_deg": 0.1, "give_up": true}
      ]
      """
    expect run_sphere(members) == printed([
      "All wheels working: 0 of 1 captured",
      "WARNING: the wheels can't turn the craft about all three axes. They make torque only about body axis [1, 0, 0].",
      "Target  Start s  End s  Tolerance °  Worst error °  Verdict",
      "Sirius        0    200       0.1000         5.7113  missed: off target at the start",
      "Peak wheel momentum: X 64%. Stored at the end: 0.0135 N·m·s.",
      "",
      "Wheel X failed: 0 of 1 captured",
      "WARNING: the wheels can't turn the craft about all three axes. They make no torque at all.",
      "Target  Start s  End s  Tolerance °  Worst error °  Verdict",
      "Sirius        0    200       0.1000         5.7106  missed: off target at the start",
      "",
      "Pictures that survive the loss of any one wheel: 0 of 1",
      "Target  All wheels  No X    Survives",
      "Sirius  missed      missed  no",
      "WARNING: the craft can't turn about all three axes without any one of: X.",
    ])
  })
}

test "a picture's worst error covers only the time until it's given up" with scenarios {
  with_tool(() => {
    members = """
      "initial_rate_deg_s": [0.02, 0, 0],
      "targets": [
        \{"name": "Vega", "start_s": 0, "exposure_s": 60, "direction": [0, 0, 1], "tolerance_deg": 0.105, "give_up": true}
      ]
      """
    expect run_adrift(members) == adrift_report(0, [
      "Vega          0     60       0.1050         0.1060  missed: drifted off at 5.2 s",
    ])
  })
}

test "a picture is given up for its roll too" with scenarios {
  with_tool(() => {
    members = """
      "wheels": [\{"name": "Z", "axis": [0, 0, 1], "max_torque_nm": 0.01, "max_momentum_nms": 0.2}],
      "coils": \{"max_dipole_am2": [50, 50, 50], "unload_time_s": 100},
      "initial_rate_deg_s": [0, 0, 2],
      "targets": [
        \{"name": "Vega", "start_s": 0, "exposure_s": 200, "direction": [0, 0, 1], "tolerance_deg": 0.1, "max_roll_deg_s": 0.5, "give_up": true}
      ]
      """
    expect run_sphere(members) == printed([
      "All wheels working: 0 of 1 captured",
      "WARNING: the wheels can't turn the craft about all three axes. They make torque only about body axis [0, 0, 1].",
      "Target  Start s  End s  Tolerance °  Worst error °  Verdict",
      "Vega          0    200       0.1000         0.0000  missed: rolling at the start",
      "Peak wheel momentum: Z 32%. Stored at the end: 0.0094 N·m·s.",
      "",
      "Wheel Z failed: 0 of 1 captured",
      "WARNING: the wheels can't turn the craft about all three axes. They make no torque at all.",
      "Target  Start s  End s  Tolerance °  Worst error °  Verdict",
      "Vega          0    200       0.1000         0.0000  missed: rolling at the start",
      "",
      "Pictures that survive the loss of any one wheel: 0 of 1",
      "Target  All wheels  No Z    Survives",
      "Vega    missed      missed  no",
      "WARNING: the craft can't turn about all three axes without any one of: Z.",
    ])
  })
}

test "being out of view doesn't give a picture up" with scenarios {
  with_tool(() => {
    members = """
      "wheels": [\{"name": "Z", "axis": [0, 0, 1], "max_torque_nm": 0.01, "max_momentum_nms": 0.2, "initial_momentum_nms": 0.1}],
      "coils": \{"max_dipole_am2": [50, 50, 50], "unload_time_s": 100},
      "camera_axis": [-1, 0, 0],
      "orbit": \{"altitude_km": 500, "inclination_deg": 0},
      "targets": [
        \{"name": "Spica", "start_s": 0, "exposure_s": 100, "direction": [-1, 0, 0], "tolerance_deg": 0.1, "give_up": true}
      ]
      """
    expect run_sphere(members) == printed([
      "All wheels working: 0 of 1 captured",
      "WARNING: the wheels can't turn the craft about all three axes. They make torque only about body axis [0, 0, 1].",
      "Target  Start s  End s  Tolerance °  Worst error °  Verdict",
      "Spica         0    100       0.1000         0.0000  missed: out of view at the start",
      "Peak wheel momentum: Z 50%. Stored at the end: 0.1000 N·m·s.",
      "",
      "Wheel Z failed: 0 of 1 captured",
      "WARNING: the wheels can't turn the craft about all three axes. They make no torque at all.",
      "Target  Start s  End s  Tolerance °  Worst error °  Verdict",
      "Spica         0    100       0.1000         0.0000  missed: out of view at the start",
      "",
      "Pictures that survive the loss of any one wheel: 0 of 1",
      "Target  All wheels  No Z    Survives",
      "Spica   missed      missed  no",
      "WARNING: the craft can't turn about all three axes without any one of: Z.",
    ])
  })
}

test "a trace shows the next target, and no exposure, once a picture is given up" with scenarios {
  with_tool(() => {
    members = """
      "targets": [
        \{"name": "Sirius", "start_s": 0.1, "exposure_s": 0.3, "direction": [1, 0, 0], "tolerance_deg": 0.1, "give_up": true},
        \{"name": "Vega", "start_s": 0.5, "exposure_s": 0.1, "direction": [0, 0, 1], "tolerance_deg": 0.1, "give_up": true}
      ]
      """
    rows = [
      "time_s,target,exposing,error_deg,rate_deg_s,dipole_x_am2,dipole_y_am2,dipole_z_am2",
      "0.1,Sirius,0,90,0,0,0,0",
      "0.2,Sirius,1,90,0,0,0,0",
      "0.3,Vega,0,0,0,0,0,0",
      "0.4,Vega,0,0,0,0,0,0",
      "0.5,Vega,0,0,0,0,0,0",
      "0.6,Vega,1,0,0,0,0,0",
    ]
    warning = "wheelday: WARNING: the wheels can't turn the craft about all three axes. They make no torque at all.\n"
    expect run_adrift(members, "- --trace 100ms") == printed(rows, stderr: warning)
  })
}

test "a give_up that isn't true or false is refused" with scenarios {
  with_tool(() => {
    members = """
      "targets": [
        \{"name": "Vega", "start_s": 0, "exposure_s": 10, "direction": [0, 0, 1], "tolerance_deg": 0.1},
        \{"name": "Deneb", "start_s": 20, "exposure_s": 10, "direction": [0, 0, 1], "tolerance_deg": 0.1, "give_up": "yes"}
      ]
      """
    expect run_adrift(members) == refusal("targets[1].give_up must be true or false")
  })
}

test "wheels along one line are reported, and so is a craft with none left" with scenarios {
  with_tool(() => {
    parallel = small_file
      .replace(`"axis": [0, 1, 0]`, `"axis": [-1, 0, 0]`)
      .replace(`"axis": [0, 0, 1]`, `"axis": [1, 0, 0]`)
    expect run_command("-", input: parallel).stdout.lines()[1]
      == "WARNING: the wheels can't turn the craft about all three axes. They make torque only about body axis [1, 0, 0]."

    only_z =
      small_file.lines().filter(line => not line.contains(`"X"`) and not line.contains(`"Y"`))
    expect run_command("-", input: only_z.join("\n")).stdout.contains(
      "Wheel Z failed: 1 of 2 captured\nWARNING: the wheels can't turn the craft about all three axes. They make no torque at all.\n"
    )
  })
}

test "a craft with no wheels gets a warning and a verdict, and no table of survivors"
    with scenarios {
  with_tool(() => {
    no_wheels = small_file.lines().filter(line => not line.contains("max_torque_nm")).join("\n")
    expect run_command("-", input: no_wheels).stdout.lines() == [
      "All wheels working: 1 of 2 captured",
      "WARNING: the wheels can't turn the craft about all three axes. They make no torque at all.",
      "Target  Start s  End s  Tolerance °  Worst error °  Verdict",
      "Ahead         0      5       0.1000         0.0000  captured",
      "Abeam       100  110.5       0.5000        90.0000  missed: off target at the start",
    ]
  })
}

test "bad input exits with 2, and prints no report" with scenarios {
  with_tool(() => {
    expect run_command("x") == refusal(`"x": no such file or folder`)
    expect run_command("-", input: "[]") == refusal("the mission must be an object")
    expect run_command("-", input: "\{}") == refusal("inertia_kg_m2 is needed")
    expect run_command("small.json --trace 1s --failed Q") == refusal("no wheel is named Q")
    for arguments in ["", "small.json --failed X", "small.json --trace 0s"] {
      expect run_command(arguments).exit_code == 2
    }
  })
}

test "a reader that goes away ends the tool with 141" with scenarios {
  with_tool(() => {
    process = start_command("small.json")
    process.close_output()
    expect process.wait_for_exit(1m) == 141
  })
}
