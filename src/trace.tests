import server/scenarios { run_command }
import ./commands { printed, run_sphere, with_tool }
import ./samples { drift_file, small_file }

pub data TraceRow {
  time_s: F64,
  target: Text,
  exposing: Int,
  error_deg: F64,
  x_dipole: F64,
  y_dipole: F64,
  z_dipole: F64,
  x_torque: F64,
  y_torque: F64,
}

pub TraceRow is csv.Csv {
  x_dipole as "dipole_x_am2",
  y_dipole as "dipole_y_am2",
  z_dipole as "dipole_z_am2",
  x_torque as "X_torque_nm",
  y_torque as "Y_torque_nm"
}

test "a trace shows a failed wheel idle, and the coils off during each exposure" with scenarios {
  with_tool(() => {
    loaded = small_file.replace(`"name": "Z",`, `"name": "Z", "initial_momentum_nms": 0.01,`)
    rows =
      csv.decode<TraceRow>(run_command("- --trace 100ms --failed X", input: loaded).stdout, ',')
    expect rows.size == 1105
    for row in rows {
      is_exposing = row.time_s <= 5.0 or row.time_s > 100.0
      expect (row.exposing == 1) == is_exposing
      expect ((row.x_dipole, row.y_dipole, row.z_dipole) == (0.0, 0.0, 0.0)) == is_exposing
      expect row.x_torque == 0.0
    }

    expect rows.any(row => row.y_torque != 0.0)
    expect rows[50].target == "Abeam" and rows[50].error_deg.is_near(90.0, 0.01)
  })
}

test "a trace shows no momentum in a failed wheel, whatever it started with" with scenarios {
  with_tool(() => {
    members = """
      "wheels": [
        \{"name": "X", "axis": [1, 0, 0], "max_torque_nm": 0.01, "max_momentum_nms": 0.2, "initial_momentum_nms": 0.125},
        \{"name": "Z", "axis": [0, 0, 1], "max_torque_nm": 0.01, "max_momentum_nms": 0.2, "initial_momentum_nms": 0.125}
      ],
      "coils": \{"max_dipole_am2": [0, 0, 0]},
      "targets": [
        \{"name": "Star", "start_s": 1, "exposure_s": 1, "direction": [0, 0, 1], "tolerance_deg": 0.1}
      ]
      """
    rows = [
      "time_s,target,exposing,error_deg,rate_deg_s,dipole_x_am2,dipole_y_am2,dipole_z_am2,X_torque_nm,X_momentum_nms,Z_torque_nm,Z_momentum_nms",
      "0.1,Star,0,0,0,0,0,0,0,0,0,0.125",
      "1,Star,0,0,0,0,0,0,0,0,0,0.125",
      "2,Star,1,0,0,0,0,0,0,0,0,0.125",
    ]
    warning = "wheelday: WARNING: the wheels can't turn the craft about all three axes. They make torque only about body axis [0, 0, 1].\n"
    expect run_sphere(members, "- --trace 1s --failed X") == printed(rows, stderr: warning)
  })
}

// In the drift file without the spare, X takes up 0.001 N·m until it's full at 200 s.
test "each of a trace's columns holds what its header says" with scenarios {
  with_tool(() => {
    [header, _, holding, falling] = run_command(
      "- --trace 105s --failed Spare",
      input: drift_file,
    ).stdout.lines() else panic("it has three rows")
    expect header
      == "time_s,target,exposing,error_deg,rate_deg_s,dipole_x_am2,dipole_y_am2,dipole_z_am2,"
        + "X_torque_nm,X_momentum_nms,Y_torque_nm,Y_momentum_nms,Z_torque_nm,Z_momentum_nms,"
        + "Spare_torque_nm,Spare_momentum_nms"
    expect rounded(holding) == "105,Long,1,0.0286,0,0,0,0,0.001,0.105,0,0,0,0,0,0"
    expect rounded(falling) == "210,Long,1,1.461,0.2865,0,0,0,0,0.2,0,0,0,0,0,0"
  })
}

fn rounded(row: Str) -> Text {
  row.split(',')
    .map(cell => match cell.to_float() {
      some(number) => "{number.round_to(4) + 0.0}"
      none => "{cell}"
    })
    .join(",")
}

test "a trace's dipole is in the coil that makes it" with scenarios {
  with_tool(() => {
    // To shed 0.0045 N·m·s on z in 300 s takes 0.5 A·m² on x, across a field of 30 µT on y.
    loaded = small_file
      .replace(`"name": "Z",`, `"name": "Z", "initial_momentum_nms": 0.0045,`)
      .replace(`"start_s": 0`, `"start_s": 1`)
    row = csv.decode<TraceRow>(run_command("- --trace 1h", input: loaded).stdout, ',')[0]
    expect row.x_dipole.is_near(-0.5, 1e-12) and row.y_dipole == 0.0 and row.z_dipole == 0.0
  })
}

test "a trace has a row for each interval" with scenarios {
  with_tool(() => {
    rows = csv.decode<TraceRow>(run_command("small.json --trace 50s").stdout, ',')
    expect rows.map(row => row.time_s) == [0.1, 50.0, 100.0]

    // The steps are 0.1 s long, so they don't end on every multiple of this interval.
    uneven = csv.decode<TraceRow>(run_command("small.json --trace 250ms").stdout, ',')
    expect uneven[..5].map(row => row.time_s) == [0.1, 0.3, 0.5, 0.8, 1.0]
  })
}

test "a trace's rows are the first steps to end in each interval, even one shorter than a step"
    with scenarios {
  with_tool(() => {
    // The first exposure's end cuts one step to 30 ms, and the second's start cuts one to 70 ms.
    uneven = small_file.replace(`"exposure_s": 5`, `"exposure_s": 5.03`)
    steps = trace_times_ms(uneven, "1us")
    expect steps.size == 1106
    for interval in [20, 40, 80, 130] {
      var expected = copy steps
      expected.dedup_by(time => time / interval)
      expect trace_times_ms(uneven, "{interval}ms") == expected
    }
  })
}

fn trace_times_ms(file: Str, interval: Str) -> List<Int> {
  csv.decode<TraceRow>(run_command("- --trace {interval}", input: file).stdout, ',')
    .map(row => (row.time_s * 1000.0).round().to_int() else panic("it's a small number"))
}

test "a trace warns of a dead axis and of a run that stops, on standard error" with scenarios {
  with_tool(() => {
    expect run_command("small.json --trace 50s").stderr == ""

    dead = "wheelday: WARNING: the wheels can't turn the craft about all three axes. They make no torque about body axis [0, 1, 0].\n"
    expect run_command("small.json --trace 50s --failed Y").stderr == dead

    spinning = small_file.replace(`"coils"`, `"initial_rate_deg_s": [0, 0, 20000], "coils"`)
    stopped = run_command("- --trace 50s --failed Y", input: spinning)
    expect stopped.exit_code == 0 and stopped.stdout.lines().size == 1
    expect stopped.stderr
      == dead
        + "wheelday: WARNING: the run stopped at 0 s, as the craft moves too fast to follow.\n"
  })
}
