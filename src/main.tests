// These tests run the real main on a simulated machine.
import server/scenarios { CommandResult, run_command, start_command }
import ./samples { small_file }

fn with_tool(scene: fn()) {
  scenarios.run(main, autostart: false, files: [("small.json", small_file)], scene)
}

const small_report: Str = embed "../test/small_report.txt"

test "the report has each flight, its dead axes and the pictures that survive" with scenarios {
  with_tool(() => {
    expect run_command("small.json") == CommandResult { stdout: small_report }
    expect run_command("-", input: small_file) == CommandResult { stdout: small_report }
  })
}

test "wheels along one line are reported, and so is a craft with none left" with scenarios {
  with_tool(() => {
    parallel = small_file
      .replace(`"axis": [0, 1, 0]`, `"axis": [-1, 0, 0]`)
      .replace(`"axis": [0, 0, 1]`, `"axis": [1, 0, 0]`)
    expect run_command("-", input: parallel).stdout.lines()[1]
      == "WARNING: the wheels can't turn the craft about all three axes. They make torque only about body axis [1, 0, 0]."

    only_z =
      small_file.lines().filter(line => not line.contains(`"X"`) and not line.contains(`"Y"`))
    expect run_command("-", input: only_z.join("\n")).stdout.contains(
      "Wheel Z failed: 1 of 2 captured\nWARNING: the wheels can't turn the craft about all three axes. They make no torque at all.\n"
    )
  })
}

test "a run that stops says so, and still lists every target" with scenarios {
  with_tool(() => {
    spinning = small_file.replace(`"coils"`, `"initial_rate_deg_s": [0, 0, 20000], "coils"`)
    expect run_command("-", input: spinning).stdout.lines()[..5] == [
      "All wheels working: 0 of 2 captured",
      "WARNING: the run stopped at 0 s, as the craft moves too fast to follow.",
      "Target  Start s  End s  Tolerance °  Worst error °  Verdict",
      "Ahead         0      5       0.1000              -  missed: the run had stopped",
      "Abeam       100  110.5       0.5000              -  missed: the run had stopped",
    ]
  })
}

fn refusal(message: Str) -> CommandResult {
  CommandResult { exit_code: 2, stderr: "wheelday: {message}\n" }
}

test "bad input exits with 2, and prints no report" with scenarios {
  with_tool(() => {
    expect run_command("x") == refusal(`"x": no such file or folder`)
    expect run_command("-", input: "[]") == refusal("the mission must be an object")
    expect run_command("-", input: "\{}") == refusal("inertia_kg_m2 is needed")
    expect run_command("").exit_code == 2
  })
}

test "a reader that goes away ends the tool with 141" with scenarios {
  with_tool(() => {
    process = start_command("small.json")
    process.close_output()
    expect process.wait_for_exit(1m) == 141
  })
}
