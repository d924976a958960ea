// The whole command: its input, its report and its exit codes. A case that shows one rule is with
// that rule's other tests.
import server/scenarios { CommandResult, run_command, start_command, write_file }
import ./commands { adrift_report, printed, refusal, run_sphere, with_tool }
import ./samples { drift_file, small_file }

const small_report: Str = embed "../test/small_report.txt"

test "the report has each flight, its dead axes and the pictures that survive" with scenarios {
  with_tool(() => {
    expect run_command("small.json") == CommandResult { stdout: small_report }
    expect run_command("-", input: small_file) == CommandResult { stdout: small_report }
  })
}

const drift_report: Str = embed "../test/drift_report.txt"

// The figures can be checked by hand. The camera is held off by 0.001 N·m / (2 kg·m² × 1 s⁻²),
// which is 0.0286°. Without the spare, X is full at 200 s, and the camera then falls away at 0.0005
// rad/s². So it passes 0.1° after 2.23 s, and has reached 1.4611° when the exposure ends.
test "a picture that drifts off is printed as missed, and doesn't survive" with scenarios {
  with_tool(() => {
    expect run_command("-", input: drift_file) == CommandResult { stdout: drift_report }
  })
}

// The craft starts with its camera along x, and the torque turns it at 0.0005 rad/s².
test "a mission in a named file starts at its attitude, and is turned by an inertial torque"
    with scenarios {
  with_tool(() => {
    write_file(
      "plans/day.json",
      """
        \{
          "inertia_kg_m2": [[2, 0, 0], [0, 2, 0], [0, 0, 2]],
          "wheels": [],
          "coils": \{"max_dipole_am2": [0, 0, 0]},
          "field": \{"samples": [\{"time_s": 0, "nanotesla": [0, 30000, 0]}]},
          "initial_attitude": \{"w": 1, "x": 0, "y": 1, "z": 0},
          "disturbances": [\{"torque_nm": [0, 0, 0.001], "frame": "inertial"}],
          "targets": [
            \{"name": "Early", "start_s": 0, "exposure_s": 5, "direction": [1, 0, 0], "tolerance_deg": 1},
            \{"name": "Long", "start_s": 0, "exposure_s": 10, "direction": [1, 0, 0], "tolerance_deg": 1}
          ]
        }
        """,
    )
    expect run_command("plans/day.json") == adrift_report(1, [
      "Early         0      5       1.0000         0.3582  captured",
      "Long          0     10       1.0000         1.4325  missed: drifted off at 8.3 s",
    ])
  })
}

test "a limit on slew makes the camera late for a target" with scenarios {
  with_tool(() => {
    members = """
      "wheels": [\{"name": "Y", "axis": [0, 1, 0], "max_torque_nm": 0.01, "max_momentum_nms": 0.2}],
      "coils": \{"max_dipole_am2": [0, 0, 0]},
      "control": \{"max_slew_deg_s": 1},
      "targets": [
        \{"name": "Soon", "start_s": 60, "exposure_s": 5, "direction": [1, 0, 0], "tolerance_deg": 0.1},
        \{"name": "Later", "start_s": 150, "exposure_s": 5, "direction": [1, 0, 0], "tolerance_deg": 0.1}
      ]
      """
    expect run_sphere(members) == printed([
      "All wheels working: 1 of 2 captured",
      "WARNING: the wheels can't turn the craft about all three axes. They make torque only about body axis [0, 1, 0].",
      "Target  Start s  End s  Tolerance °  Worst error °  Verdict",
      "Soon         60     65       0.1000        31.8744  missed: off target at the start",
      "Later       150    155       0.1000         0.0000  captured",
      "Peak wheel momentum: Y 17%. Stored at the end: 0.0000 N·m·s.",
      "",
      "Wheel Y failed: 0 of 2 captured",
      "WARNING: the wheels can't turn the craft about all three axes. They make no torque at all.",
      "Target  Start s  End s  Tolerance °  Worst error °  Verdict",
      "Soon         60     65       0.1000        90.0000  missed: off target at the start",
      "Later       150    155       0.1000        90.0000  missed: off target at the start",
      "",
      "Pictures that survive the loss of any one wheel: 0 of 2",
      "Target  All wheels  No Y    Survives",
      "Soon    missed      missed  no",
      "Later   captured    missed  no",
      "WARNING: the craft can't turn about all three axes without any one of: Y.",
    ])
  })
}

test "a craft with no wheels gets a warning and a verdict, and no table of survivors"
    with scenarios {
  with_tool(() => {
    no_wheels = small_file.lines().filter(line => not line.contains("max_torque_nm")).join("\n")
    expect run_command("-", input: no_wheels).stdout.lines() == [
      "All wheels working: 1 of 2 captured",
      "WARNING: the wheels can't turn the craft about all three axes. They make no torque at all.",
      "Target  Start s  End s  Tolerance °  Worst error °  Verdict",
      "Ahead         0      5       0.1000         0.0000  captured",
      "Abeam       100  110.5       0.5000        90.0000  missed: off target at the start",
    ]
  })
}

test "bad input exits with 2, and prints no report" with scenarios {
  with_tool(() => {
    expect run_command("x") == refusal(`"x": no such file or folder`)
    expect run_command("-", input: "[]") == refusal("the mission must be an object")
    expect run_command("-", input: "\{}") == refusal("inertia_kg_m2 is needed")
    expect run_command("small.json --trace 1s --failed Q") == refusal("no wheel is named Q")
    for arguments in ["", "small.json --failed X", "small.json --trace 0s"] {
      expect run_command(arguments).exit_code == 2
    }
  })
}

test "a reader that goes away ends the tool with 141" with scenarios {
  with_tool(() => {
    process = start_command("small.json")
    process.close_output()
    expect process.wait_for_exit(1m) == 141
  })
}
