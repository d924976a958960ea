import vectors { vec3 }
import ./geometry { x_axis, y_axis, z_axis, zero }
import ./samples { FlatAxis, GridPoint, SampleWheel, four_wheels, three_wheels }

test "three perpendicular wheels make a cube" {
  envelope = Envelope.of(WheelSet.new(three_wheels(), none))
  expect envelope.multiple(x_axis * -0.002).is_near(5.0, 1e-12)
  expect envelope.multiple(vec3(0.02, 0.02, -0.01)).is_near(0.5, 1e-12)
  expect envelope.multiple(zero) == F64.infinity()
}

test "a fourth wheel adds to the envelope only while it works" {
  with_skewed = 0.01 + 0.01 / F64(3.0).sqrt()
  expect Envelope.of(WheelSet.new(four_wheels(), none)).multiple(x_axis).is_near(with_skewed, 1e-12)
  expect Envelope.of(WheelSet.new(four_wheels(), 3)).multiple(x_axis).is_near(0.01, 1e-12)
}

test "each wheel adds its own torque" {
  var designs = three_wheels()
  designs[1].max_torque = 0.03
  envelope = Envelope.of(WheelSet.new(designs, none))
  expect envelope.multiple(x_axis).is_near(0.01, 1e-12)
    and envelope.multiple(y_axis).is_near(0.03, 1e-12)
}

test "a dead axis doesn't limit the others" {
  expect Envelope.of(WheelSet.new(three_wheels(), 2)).multiple(x_axis + z_axis).is_near(0.01, 1e-12)
}

test "torque about a dead axis never changes what the wheels can make of the rest" (
  wheels: List<SampleWheel<FlatAxis>>,
  turned: GridPoint,
  torque: GridPoint,
) {
  designs = wheels.filter_map(wheel => wheel.design(turned.vector()))
  set = WheelSet.new(designs, none)
  envelope = Envelope.of(set)

  // One over the multiple is how much of the wheels' strength a torque takes.
  load = 1.0 / envelope.multiple(torque.vector())
  for dead in set.span.dead_axes {
    expect (1.0 / envelope.multiple(torque.vector() + dead * 10.0)).is_near(load, 1e-6)
  }

  // That isn't because the envelope is open all round: no torque takes less than if they all pulled
  // its way.
  var live = torque.vector()
  for dead in set.span.dead_axes { live -= dead * dead.dot(live) }
  expect live.length() <= load * 0.01 * F64(designs.size) + 1e-9
}
