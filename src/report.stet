// Writes a study as text: a table for each flight, and then one of the pictures that survive.
import unicode
import ./exposure { Exposure, Verdict }
import ./flight { Flight }
import ./geometry { Vector }
import ./mission { Mission }
import ./study { Study }
import ./text_lemmas { join_contains_each }

pub fn report(mission: Mission, study: Study) -> Text {
  // No flight is left out.
  claim result.contains(flight_section(mission, study.nominal))
  claim every flight in study.failures { result.contains(flight_section(mission, flight)) }
  claim if not study.failures.is_empty() { result.contains(survival_section(mission, study)) }

  var sections: List<Text> = [flight_section(mission, study.nominal)]
  for index, flight in study.failures {
    invariant sections.size == index + 1 and sections[0] == flight_section(mission, study.nominal)
    invariant every done in 0..index {
      sections[done + 1] == flight_section(mission, study.failures[done])
    }

    sections.push(flight_section(mission, flight))
  }

  if not study.failures.is_empty() { sections.push(survival_section(mission, study)) }
  proof join_contains_each(sections, "\n")
  sections.join("\n")
}

fn flight_section(mission: Mission, flight: Flight) -> Text {
  claim result.contains(exposure_table(flight.exposures))
  claim result.contains(warnings(flight))

  title = match flight.failed {
    some(wheel) => "Wheel {mission.wheels[wheel].name} failed"
    none => "All wheels working"
  }

  captured = flight.exposures.count(exposure => exposure.verdict() is :captured)
  var text = "{title}: {captured} of {flight.exposures.size} captured\n"
  text += warnings(flight)
  text += exposure_table(flight.exposures)
  text + momentum_line(mission, flight)
}

// Returns a line for each thing that the user has to be told of a flight, in a report or a trace.
pub fn warnings(flight: Flight) -> Text {
  claim result.is_empty() == (flight.dead_axes.is_empty() and flight.stopped_at is none)
  claim if not flight.dead_axes.is_empty() {
    result.starts_with("WARNING: the wheels can't turn the craft about all three axes.")
  }

  var text = ""
  if dead_axes_warning(flight.dead_axes) is some(warning) { text += "WARNING: {warning}\n" }
  if flight.stopped_at is some(time) {
    text += "WARNING: the run stopped at {seconds(time)} s, as the craft moves too fast to follow.\n"
  }

  text
}

fn dead_axes_warning(dead_axes: [Vector]) -> Text? {
  claim (result is none) == dead_axes.is_empty()
  claim if result is some(warning) {
    warning.starts_with("the wheels can't turn the craft about all three axes.")
  }

  detail = match dead_axes {
    [] => return none
    [dead] => "They make no torque about {axis_text(dead)}."
    [first, second] => "They make torque only about {axis_text(first.cross(second))}."
    else => "They make no torque at all."
  }

  "the wheels can't turn the craft about all three axes. {detail}"
}

// An axis has no sign of its own, so its largest part is shown as positive.
fn axis_text(axis: Vector) -> Text {
  shown = axis * axis.component(axis.dominant_axis()).sign()
  parts = [shown.x, shown.y, shown.z].map(part => "{part.round_to(3) + 0.0}")  // -0 + 0 is 0.
  "body axis [{parts.join(", ")}]"
}

fn exposure_table(exposures: [Exposure]) -> Text {
  // Under the header, each target has one row.
  claim any unicode.format_table(rows, _) returned text {
    result == text
      and rows.size == exposures.size + 1
      and every index, exposure in exposures { shows_exposure(rows[index + 1], exposure) }
  }

  var rows: List<List<Text>> = [
    ["Target", "Start s", "End s", "Tolerance °", "Worst error °", "Verdict"],
  ]
  for done, exposure in exposures {
    invariant rows.size == done + 1
    invariant every index in 0..done { shows_exposure(rows[index + 1], exposures[index]) }

    target = exposure.target
    was_watched = exposure.watched_until == exposure.window().end
    rows.push([
      target.name,
      seconds(target.start),
      seconds(target.end),
      degrees(target.tolerance),
      if was_watched { degrees(exposure.worst_error) } else { "-" },
      verdict_text(exposure.verdict()),
    ])
  }

  unicode.format_table(rows, [:left, :right, :right, :right, :right, :left])
}

// The row has the target's name, and says "captured" if it was, or else begins with "missed".
spec fn shows_exposure(row: [Text], exposure: Exposure) -> Bool {
  row is [name, _, _, _, _, verdict]
    and name == exposure.target.name
    and if exposure.verdict() is :captured {
      verdict == "captured"
    } else {
      verdict.starts_with("missed")
    }
}

fn verdict_text(verdict: Verdict) -> Text {
  match verdict {
    :captured => "captured"
    :late => "missed: off target at the start"
    :drifted(time) => "missed: drifted off at {seconds(time)} s"
    :rolling => "missed: rolling at the start"
    :rolled(time) => "missed: rolled too fast at {seconds(time)} s"
    :not_flown => "missed: the run had stopped"
    :hidden => "missed: out of view at the start"
    :left_view(time) => "missed: went out of view at {seconds(time)} s"
  }
}

fn momentum_line(mission: Mission, flight: Flight) -> Text {
  var peaks = List<Text>()
  for index, wheel in mission.wheels {
    if flight.failed == index { continue }
    peaks.push("{wheel.name} {(flight.peak_fullness[index] * 100.0).to_fixed(0)}%")
  }

  if peaks.is_empty() { return "" }
  "Peak wheel momentum: {peaks.join(", ")}. Stored at the end: {flight.final_stored.to_fixed(4)} N·m·s.\n"
}

fn survival_section(mission: Mission, study: Study) -> Text {
  claim any unicode.format_table(rows, _) returned text {
    result.contains(text)
      and rows.size == mission.targets.size + 1
      and every index, target in mission.targets {
        shows_survival(rows[index + 1], target.name, study, index)
      }
  }

  var header: List<Text> = ["Target", "All wheels"]
  for wheel in mission.wheels { header.push("No {wheel.name}") }
  header.push("Survives")

  var rows: List<List<Text>> = [header], survivors = 0
  for index, target in mission.targets {
    invariant rows.size == index + 1
    invariant every done in 0..index {
      shows_survival(rows[done + 1], mission.targets[done].name, study, done)
    }

    rows.push(survival_row(target.name, study, index))
    if study.survives(index) { survivors += 1 }
  }

  var text =
    "Pictures that survive the loss of any one wheel: {survivors} of {mission.targets.size}\n"
  text += unicode.format_table(rows, [])
  vital = study.failures.filter_map(flight => if flight.dead_axes.is_empty() {
    none
  } else {
    flight.failed
  })

  if not vital.is_empty() {
    names = vital.map(wheel => mission.wheels[wheel].name).join(", ")
    text += "WARNING: the craft can't turn about all three axes without any one of: {names}.\n"
  }

  text
}

fn survival_row(name: Str, study: Study, target: Size) -> List<Text> {
  claim shows_survival(result, name, study, target)

  var row: List<Text> = [name, mark(study.nominal, target)]
  for flight in study.failures { row.push(mark(flight, target)) }
  row.push(if study.survives(target) { "yes" } else { "no" })
  row
}

// The row has the target's name, its verdict in each flight, and "yes" only if none of those
// missed.
spec fn shows_survival(row: [Text], name: Str, study: Study, target: Size) -> Bool {
  row.size == study.failures.size + 3
    and row[0] == name
    and shows_verdict(row[1], study.nominal, target)
    and every wheel, flight in study.failures { shows_verdict(row[wheel + 2], flight, target) }
    and row[row.size - 1]
      == if every at in 1..row.size - 1 { row[at] == "captured" } { "yes" } else { "no" }
}

spec fn shows_verdict(cell: Str, flight: Flight, target: Size) -> Bool {
  flight.exposures.get(target) is some(exposure)
    and cell == if exposure.verdict() is :captured { "captured" } else { "missed" }
}

fn mark(flight: Flight, target: Size) -> Text {
  if flight.has_captured(target) { "captured" } else { "missed" }
}

fn seconds(time: Duration) -> Text { time.float_seconds().without_exponent() }
fn degrees(radians: F64) -> Text { radians.to_degrees().to_fixed(4) }
