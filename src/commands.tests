// Runs the real main on a simulated machine, so that each rule's tests can try the whole command.
import server/scenarios { CommandResult, run_command }
import ./main
import ./samples { small_file }

pub fn with_tool(scene: fn()) {
  scenarios.run(main.main, autostart: false, files: [("small.json", small_file)], scene)
}

// A sphere in a steady field, with these other members.
pub fn run_sphere(members: Str, arguments: Str = "-") -> CommandResult {
  sphere = `"inertia_kg_m2": [[2, 0, 0], [0, 2, 0], [0, 0, 2]], `
    + `"field": {"samples": [{"time_s": 0, "nanotesla": [0, 30000, 0]}]}`
  run_command(arguments, input: "\{{sphere}, {members}}")
}

// The same, with no wheels or coils.
pub fn run_adrift(members: Str, arguments: Str = "-") -> CommandResult {
  run_sphere(`"wheels": [], "coils": {"max_dipole_am2": [0, 0, 0]}, ` + members, arguments)
}

pub fn printed(lines: [Str], stderr: Str = "") -> CommandResult {
  CommandResult { stdout: "{lines.join("\n")}\n", stderr }
}

pub fn adrift_report(captured: Int, rows: [Str]) -> CommandResult {
  adrift_table(captured, ["Target  Start s  End s  Tolerance °  Worst error °  Verdict"] + rows)
}

// The first line is the table's header.
pub fn adrift_table(captured: Int, lines: [Str]) -> CommandResult {
  stdout = "All wheels working: {captured} of {lines.size - 1} captured\n"
    + "WARNING: the wheels can't turn the craft about all three axes. They make no torque at all.\n"
    + "{lines.join("\n")}\n"
  CommandResult { stdout }
}

pub fn refusal(message: Str) -> CommandResult {
  CommandResult { exit_code: 2, stderr: "wheelday: {message}\n" }
}
