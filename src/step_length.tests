import vectors { vec3 }
import extra/space { Mat3 }
import server/scenarios { run_command }
import ./body { Inertia }
import ./commands { printed, run_adrift, with_tool }
import ./craft { Craft }
import ./environment { Disturbance, Field, FieldSample, Wave }
import ./flight { fly, fly_watched }
import ./geometry { x_axis, y_axis, z_axis }
import ./samples {
  Exponent, GridPoint, equatorial, quiet_mission, small_file, spot_below, target_at, target_on,
  ten_to, verdicts,
}
import ./wheel { WheelDesign }

test "the step shortens for a fast controller, disturbance or spin" {
  var mission = quiet_mission([])
  expect Craft.new(mission, none).longest_step() == 100ms
  mission.tuning.bandwidth = 2.0
  expect Craft.new(mission, none).longest_step() == 50ms
  wave = Wave { period: 314.16ms, phase: 0.0 }
  mission.environment.disturbances = [Disturbance { torque: y_axis * 1e-4, frame: :body, wave }]
  expect Craft.new(mission, none).longest_step() == 10ms
  mission.initial_rate = z_axis * 100.0
  expect Craft.new(mission, none).longest_step() == 2ms
  mission.initial_rate = z_axis * 201.0
  expect Craft.new(mission, none).longest_step() is none
}

// The coils make 1e5 A·m², which in the table's strongest field would be 150 N·m.
test "the step shortens for what the coils could do as the field grows, unless they're off" {
  var mission = quiet_mission([])
  mission.wheels[0].initial_momentum = 0.1
  mission.coils.max_dipole = z_axis * 1e5
  mission.environment.field.samples = [
    FieldSample { time: 0s, tesla: y_axis * 1e-9 },
    FieldSample { time: 1s, tesla: y_axis * 1.5e-3 },
  ]
  craft = Craft.new(mission, none)
  expect craft.longest_step() == 20ms and craft.longest_step(may_use_coils: false) == 100ms
}

// The lightest axis has 1.5 kg·m², so 150 N·m turns it at 100 rad/s², and 15 N·m·s at 10 rad/s.
test "the step shortens for a great torque, much stored momentum or quick coils" {
  var strong = quiet_mission([])
  for edit wheel in strong.wheels { wheel.max_torque = 25.0 }
  strong.environment.disturbances = [Disturbance { torque: y_axis * 50.0, frame: :body }]
  expect Craft.new(strong, none).longest_step() == 20ms

  // The total and the wheels' own momentum each count, since they could come to oppose each other.
  var loaded = quiet_mission([])
  loaded.wheels[0].max_momentum = 7.5
  loaded.wheels[0].initial_momentum = 7.5
  expect Craft.new(loaded, none).longest_step() == 20ms

  var shedding = quiet_mission([])
  shedding.max_step = 1m
  shedding.tuning.bandwidth = 0.01
  shedding.coils.unload_time = 2s
  expect Craft.new(shedding, none).longest_step() == 400ms
}

test "the step shortens for a spot on the ground, and not for an orbit alone" {
  var mission = Mission { ..quiet_mission([]), orbit: equatorial }
  mission.wheels = []
  mission.max_step = 10s
  mission.tuning.bandwidth = 0.001
  mission.targets = [target_at(0s, 1s, z_axis)]
  expect Craft.new(mission, none).longest_step() == 10s
  mission.targets.push(target_on(1s, 2s, spot_below(equatorial, 300s)))
  expect Craft.new(mission, none).longest_step() is some(step) and 1.2s < step < 1.25s
}

test "a step ten times shorter gives the same verdicts, and nearly the same errors" {
  var mission = quiet_mission([target_at(20s, 30s, x_axis), target_at(120s, 180s, -y_axis)])
  mission.wheels[1].initial_momentum = 0.05
  mission.coils.max_dipole = vec3(5.0, 5.0, 5.0)
  wave = Wave { period: 20s, phase: 0.0 }
  mission.environment.disturbances = [Disturbance { torque: x_axis * 2e-4, frame: :body, wave }]
  coarse = fly(mission, 0)
  mission.max_step = 10ms
  fine = fly(mission, 0)
  expect verdicts(coarse) == [:late, :captured] and verdicts(fine) == [:late, :captured]
  for index, exposure in fine.exposures {
    expect coarse.exposures[index].worst_error.is_near(
      exposure.worst_error,
      exposure.worst_error * 0.03,
    )
  }
}

test "a wheel that has failed doesn't stop the flight, however strong it was" {
  var mission = quiet_mission([target_at(100s, 110s, x_axis)])
  mission.wheels[3].max_torque = 1e5
  flight = fly(mission, 3)
  expect flight.stopped_at is none and verdicts(flight) == [:captured]
}

test "a craft that spins up too far to follow stops, and its targets still get verdicts" {
  var mission = quiet_mission([target_at(0s, 1s, z_axis), target_at(100s, 101s, z_axis)])
  mission.environment.disturbances = [Disturbance { torque: z_axis * 100.0, frame: :body }]
  flight = fly(mission, none)
  expect flight.stopped_at is some(time) and 2.9s < time < 3.1s
  expect verdicts(flight) == [:captured, :not_flown]
}

// The coils ask for a great dipole while the field is faint, and hold it as the field grows.
fn with_rising_field(take mission: Mission, from: F64) -> Mission {
  var rising = mission
  rising.coils.max_dipole = vec3(1e9, 1e9, 1e9)
  rising.environment.field.samples = [
    FieldSample { time: 0s, tesla: y_axis * from },
    FieldSample { time: 100ms, tesla: y_axis * 3e-5 },
    FieldSample { time: 1h, tesla: y_axis * 3e-5 },
  ]
  rising
}

test "coils don't spin the craft up when the field grows during a step" {
  var mission = quiet_mission([target_at(100s, 101s, z_axis)])
  mission.wheels[0].initial_momentum = 0.1
  flight = fly(with_rising_field(mission, from: 1e-12), none)
  expect flight.stopped_at is none and verdicts(flight) == [:captured]
}

test "coils that are too strong to follow stop the flight, and don't crash it" {
  var mission = quiet_mission([target_at(1s, 2s, z_axis)])
  mission.inertia = Inertia.new(Mat3.from_scale(vec3(1e-100, 1e-100, 1e-100)))
  mission.wheels = []
  mission.initial_rate = x_axis * 0.01
  expect fly(with_rising_field(mission, from: 1e-118), none).stopped_at == 0s
}

// These are powers of ten, from all over what a file may hold.
type Tiny = Int where -100 <= it <= 9

data Extremes {
  inertia: Tiny,
  wheel: (Exponent, Exponent)?,
  push: Tiny?,
  dipole: Tiny,
  nanotesla: [Tiny; 2],
  rate: GridPoint,
}

fn Extremes.mission(self) -> Mission {
  var mission = quiet_mission([target_at(200ms, 250ms, x_axis)])
  mission.inertia = Inertia.new(Mat3.from_scale(vec3(0.8, 1.0, 0.6) * ten_to(@inertia)))
  mission.initial_rate = @rate.vector() * 0.1
  mission.wheels = []
  if @wheel is some((torque, momentum)) {
    (max_torque, max_momentum) = (ten_to(torque), ten_to(momentum))
    mission.wheels.push(WheelDesign { name: "Y", axis: y_axis, max_torque, max_momentum })
  }

  if @push is some(push) {
    mission.environment.disturbances = [Disturbance { torque: z_axis * ten_to(push), frame: :body }]
  }

  mission.coils.max_dipole = vec3(1.0, 1.0, 1.0) * ten_to(@dipole)
  mission.environment.field = Field {
    samples: [
      FieldSample { time: 0s, tesla: y_axis * ten_to(@nanotesla[0] - 9) },
      FieldSample { time: 70ms, tesla: z_axis * ten_to(@nanotesla[1] - 9) },
    ],
    repeats: true,
  }

  mission
}

// A step allows 0.2 rad for the spin that it starts with, and 0.04 rad each for what the coils and
// the other torques add.
test "whatever the figures, a flight ends, and takes no step that's too long to follow" (
  extremes: Extremes,
) {
  var from = 0s
  flight = fly_watched(extremes.mission(), none, (craft, _) => {
    expect craft.rate().length() * (craft.time - from).float_seconds() <= 0.28
    from = craft.time
  })

  expect flight.exposures[0].worst_error <= math.pi
}

test "a run that stops says so, and still lists every target" with scenarios {
  with_tool(() => {
    spinning = small_file.replace(`"coils"`, `"initial_rate_deg_s": [0, 0, 20000], "coils"`)
    expect run_command("-", input: spinning).stdout.lines()[..5] == [
      "All wheels working: 0 of 2 captured",
      "WARNING: the run stopped at 0 s, as the craft moves too fast to follow.",
      "Target  Start s  End s  Tolerance °  Worst error °  Verdict",
      "Ahead         0      5       0.1000              -  missed: the run had stopped",
      "Abeam       100  110.5       0.5000              -  missed: the run had stopped",
    ]
  })
}

// That's 200.7 rad/s.
test "a spin that's just over the limit stops the run" with scenarios {
  with_tool(() => {
    members = """
      "initial_rate_deg_s": [0, 0, 11500],
      "targets": [
        \{"name": "Star", "start_s": 0, "exposure_s": 10, "direction": [0, 0, 1], "tolerance_deg": 0.1}
      ]
      """
    expect run_adrift(members) == printed([
      "All wheels working: 0 of 1 captured",
      "WARNING: the wheels can't turn the craft about all three axes. They make no torque at all.",
      "WARNING: the run stopped at 0 s, as the craft moves too fast to follow.",
      "Target  Start s  End s  Tolerance °  Worst error °  Verdict",
      "Star          0     10       0.1000              -  missed: the run had stopped",
    ])
  })
}
