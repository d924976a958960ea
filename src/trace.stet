// Writes one flight's history as CSV, for plotting.
import csv
import ./craft { Craft }
import ./exposure { Target }
import ./flight { Flight, fly_watched }
import ./mission { Mission }

// Passes `add` a header, and then a row for the first step that ends in each interval.
pub fn write_trace<E>(
  mission: Mission,
  failed: Int?,
  interval: Duration,
  add: fn([u8]) fails E,
) -> Flight {
  require interval > 0s

  var writer = csv.Writer.for_programs(',', line_ending: :lf), next_row = 0s
  writer.write_row(header(mission))
  add(writer.take_text())
  fly_watched(mission, failed, (craft, stretch) => {
    if craft.time >= next_row {
      writer.write_row(
        row(craft, mission.targets[stretch.aim], is_exposing: not stretch.exposing.is_empty())
      )
      add(writer.take_text())
      next_row = craft.time.round_down(interval) + interval
    }
  })
}

fn header(mission: Mission) -> List<Text> {
  var names: List<Text> = ["time_s", "target", "exposing", "error_deg", "rate_deg_s"]
  for axis in ["x", "y", "z"] { names.push("dipole_{axis}_am2") }
  for wheel in mission.wheels {
    names.push("{wheel.name}_torque_nm")
    names.push("{wheel.name}_momentum_nms")
  }

  names
}

fn row(craft: Craft, aim: Target, is_exposing: Bool) -> List<Text> {
  var cells: List<Text> = [
    craft.time.float_seconds().without_exponent(),
    aim.name,
    if is_exposing { "1" } else { "0" },
    "{craft.view().error(craft.mission.direction_to(aim.subject, craft.time)).to_degrees()}",
    "{craft.rate().length().to_degrees()}",
  ]
  for axis in 0..3 { cells.push("{craft.dipole.component(axis)}") }
  for wheel in craft.wheel_set.wheels {
    cells.push("{wheel.torque}")
    cells.push("{wheel.momentum}")
  }

  cells
}
