import vectors { vec3 }
import extra/space { Mat3 }
import ./geometry { x_axis, y_axis, z_axis }
import ./samples { is_near, three_wheels }
import ./wheel_set { WheelSet }

fn controller(max_slew_rate: F64? = none) -> Controller {
  Controller {
    tuning: Tuning { bandwidth: 0.5, max_slew_rate },
    inertia: Inertia.new(Mat3.from_scale(vec3(2.0, 2.0, 2.0))),
    camera: z_axis,
    envelope: Envelope.of(WheelSet.new(three_wheels(), none)),
  }
}

test "near the target, the torque is that of a spring and a critical damper" {
  off_about_y = vec3(F64(0.001).sin(), 0.0, F64(0.001).cos())
  expect is_near(controller().torque(off_about_y, zero, zero), y_axis * (2.0 * 0.25 * 0.001), 1e-12)
  expect is_near(controller().torque(z_axis, z_axis * 0.001, zero), z_axis * -0.002, 1e-12)
}

test "far from the target, it asks for all the torque that there is, and no more" {
  expect is_near(controller().torque(x_axis, zero, zero), y_axis * 0.01, 1e-12)
  expect controller().torque(-z_axis, zero, zero).length() >= 0.01 - 1e-12
}

test "it coasts at the greatest slew rate" {
  expect is_near(controller(0.02).torque(x_axis, y_axis * 0.02, zero), zero, 1e-12)
}
