import math { pi }
import vectors { vec3 }
import extra/space { Quat }
import ./geometry { x_axis, y_axis, z_axis, zero }
import ./samples { is_near }

fn ramp(repeats: Bool) -> Field {
  Field {
    samples: [
      FieldSample { time: 0s, tesla: x_axis },
      FieldSample { time: 10s, tesla: y_axis },
      FieldSample { time: 30s, tesla: z_axis },
    ],
    repeats,
  }
}

test "the field is interpolated between its samples" {
  field = ramp(repeats: false)
  expect is_near(field.at(0s), x_axis, 1e-15)
  expect is_near(field.at(2.5s), vec3(0.75, 0.25, 0.0), 1e-15)
  expect is_near(field.at(10s), y_axis, 1e-15)
  expect is_near(field.at(20s), vec3(0.0, 0.5, 0.5), 1e-15)
  expect is_near(field.at(30s), z_axis, 1e-15)
  expect not field.covers(30s + 1us)
}

test "a table that repeats starts again at its last time" {
  field = ramp(repeats: true)
  expect is_near(field.at(30s), x_axis, 1e-15)
  expect is_near(field.at(3020s), vec3(0.0, 0.5, 0.5), 1e-15)
}

test "each torque acts in its own frame" {
  quarter_turn = Quat.from_rotation_vector(z_axis * (pi / 2.0))
  field = Field { samples: [FieldSample { time: 0s, tesla: z_axis * 2.0 }], repeats: false }
  wave = Wave { period: 12s, phase: pi / 2.0 }
  for (disturbance, dipole, expected) in [
    (Disturbance { torque: x_axis, frame: :inertial }, zero, x_axis),
    (Disturbance { torque: x_axis, frame: :body }, zero, y_axis),
    (Disturbance { torque: x_axis, frame: :inertial, wave }, zero, x_axis * 0.5),
    (Disturbance { torque: z_axis, frame: :body }, x_axis, vec3(2.0, 0.0, 1.0)),
  ] {
    environment = Environment { field, disturbances: [disturbance] }
    expect is_near(environment.torque(2s, quarter_turn, dipole), expected, 1e-14)
  }
}
