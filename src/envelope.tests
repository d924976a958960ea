import vectors { vec3 }
import ./geometry { x_axis, y_axis, z_axis, zero }
import ./samples { four_wheels, three_wheels }

test "three perpendicular wheels make a cube" {
  envelope = Envelope.of(WheelSet.new(three_wheels(), none))
  expect envelope.multiple(x_axis * -0.002).is_near(5.0, 1e-12)
  expect envelope.multiple(vec3(0.02, 0.02, -0.01)).is_near(0.5, 1e-12)
  expect envelope.multiple(zero) == F64.infinity()
}

test "a fourth wheel adds to the envelope only while it works" {
  with_skewed = 0.01 + 0.01 / F64(3.0).sqrt()
  expect Envelope.of(WheelSet.new(four_wheels(), none)).multiple(x_axis).is_near(with_skewed, 1e-12)
  expect Envelope.of(WheelSet.new(four_wheels(), 3)).multiple(x_axis).is_near(0.01, 1e-12)
}

test "each wheel adds its own torque" {
  var designs = three_wheels()
  designs[1].max_torque = 0.03
  envelope = Envelope.of(WheelSet.new(designs, none))
  expect envelope.multiple(x_axis).is_near(0.01, 1e-12)
    and envelope.multiple(y_axis).is_near(0.03, 1e-12)
}

test "a dead axis doesn't limit the others" {
  expect Envelope.of(WheelSet.new(three_wheels(), 2)).multiple(x_axis + z_axis).is_near(0.01, 1e-12)
}
