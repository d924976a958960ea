import vectors { vec3 }
import extra/space { Mat3 }
import ./geometry { x_axis, y_axis, z_axis }
import ./samples { is_near, three_wheels }
import ./wheel_set { WheelSet }

fn controller(max_slew_rate: F64? = none) -> Controller {
  inertia = Inertia.new(Mat3.from_scale(vec3(2.0, 2.0, 2.0)))
  Controller {
    tuning: Tuning { bandwidth: 0.5, max_slew_rate },
    inertia,
    camera: z_axis,
    authority: Authority.new(WheelSet.new(three_wheels(), none), inertia, z_axis),
  }
}

// Returns what's asked of idle wheels, with the coils off.
fn Controller.torque(self, target: Vector, rate: Vector, momentum: Vector) -> Vector {
  @authority.fit(@demand(target, rate, momentum), zero, WheelSet.new(three_wheels(), none), 0.1)
}

test "near the target, the torque is that of a spring and a critical damper" {
  off_about_y = vec3(F64(0.001).sin(), 0.0, F64(0.001).cos())
  expect is_near(controller().torque(off_about_y, zero, zero), y_axis * (2.0 * 0.25 * 0.001), 1e-12)
  expect is_near(controller().torque(z_axis, z_axis * 0.001, zero), z_axis * -0.002, 1e-12)
}

test "far from the target, it asks for all the torque that there is, and no more" {
  expect is_near(controller().torque(x_axis, zero, zero), y_axis * 0.01, 1e-12)
  expect controller().torque(-z_axis, zero, zero).length() >= 0.01 - 1e-12
}

test "it coasts at the greatest slew rate" {
  expect is_near(controller(0.02).torque(x_axis, y_axis * 0.02, zero), zero, 1e-12)
}

test "at a steady rate, it asks for just the torque that swings the momentum round" {
  (rate, momentum) = (y_axis * 0.02, z_axis * 0.1)
  expect is_near(controller(0.02).torque(x_axis, rate, momentum), x_axis * 0.002, 1e-12)
}

test "a turn is held to the speed at which that takes 30% of the wheels' torque" {
  expect is_near(controller().wanted_rate(x_axis, z_axis * 0.1), y_axis * 0.03, 1e-12)

  // Momentum along the turn's axis isn't swung round.
  expect controller().wanted_rate(x_axis, y_axis * 0.1) == controller().wanted_rate(x_axis, zero)
}

test "a long turn is planned to brake with half of the wheels' torque" {
  // With steady braking, the square of the speed falls by twice the deceleration for each radian.
  speeds =
    [1.0, 2.0].map(angle => controller().wanted_rate(vec3(angle.sin(), 0.0, angle.cos()), zero))
  expect (speeds[1].length_squared() - speeds[0].length_squared()).is_near(2.0 * 0.005 / 2.0, 1e-12)
}

test "the speed of approach has no jump where braking gives way to settling" {
  // With this braking and gain, that's at 0.04 rad.
  for angle in [0.04 - 1e-9, 0.04 + 1e-9] {
    expect approach_speed(angle, 0.0025, gain: 0.25).is_near(0.01, 1e-9)
  }
}
