import vectors { vec3 }
import ./environment { Disturbance }
import ./geometry { x_axis, z_axis }
import ./samples { giving_up, quiet_mission, target_at, wheel_on }

fn report_of(mission: Mission) -> Text { report(mission, Study.of(mission)) }

test "a craft that can spare any wheel gets no warning" {
  expect not report_of(quiet_mission([target_at(0s, 1s, z_axis)])).contains("WARNING")
}

test "a craft with one wheel gets a table of survivors" {
  var mission = quiet_mission([target_at(0s, 1s, z_axis)])
  mission.wheels = [wheel_on("X", x_axis)]
  expect report_of(mission).lines().last_items(4) == [
    "Pictures that survive the loss of any one wheel: 1 of 1",
    "Target  All wheels  No X      Survives",
    "T       captured    captured  yes",
    "WARNING: the craft can't turn about all three axes without any one of: X.",
  ]
}

// With no wheels, 100 N·m spins 1.5 kg·m² up to 200 rad/s in 3 s. The spin is about the camera.
test "a picture that's cut short is missed, and has no worst error" {
  var mission = quiet_mission([target_at(0s, 10s, z_axis)])
  mission.wheels = []
  mission.environment.disturbances = [Disturbance { torque: z_axis * 100.0, frame: :body }]
  [title, _, stopped, _, row] = report_of(mission).lines() else panic("it has five lines")
  expect title == "All wheels working: 0 of 1 captured"
  expect stopped.starts_with("WARNING: the run stopped at 3.00")
  expect row == "T             0     10       0.1000              -  missed: the run had stopped"
}

test "a picture that's given up keeps its worst error and its planned end, if the run then stops" {
  var mission = quiet_mission([giving_up(target_at(0s, 10s, x_axis))])
  mission.wheels = []
  mission.environment.disturbances = [Disturbance { torque: z_axis * 100.0, frame: :body }]
  [_, _, stopped, _, row] = report_of(mission).lines() else panic("it has five lines")
  expect stopped.starts_with("WARNING: the run stopped at 3.00")
  expect row
    == "T             0     10       0.1000        90.0000  missed: off target at the start"
}

expect axis_text(vec3(0.2673, -0.8018, 0.5345)) == "body axis [-0.267, 0.802, -0.535]"
