import math
import vectors { vec3 }
import ./geometry { x_axis, y_axis, z_axis }
import ./samples {
  FailedWheel, FlatAxis, GridPoint, SampleWheel, filled, four_wheels, is_near, three_wheels,
  wheel_on,
}

// Drives the wheels for a second, and returns the torque that they made.
fn WheelSet.made(edit self, torque: Vector) -> Vector {
  before = @stored()
  @drive(torque, 1.0)
  @stored() - before
}

test "a small torque is made exactly, whichever one of four wheels has failed" (torque: GridPoint) {
  for failed in [none, some(0), some(1), some(2), some(3)] {
    var set = WheelSet.new(four_wheels(), failed)
    expect set.span.dead_axes.is_empty()
    expect is_near(set.made(torque.vector() * 0.001), torque.vector() * 0.001, 1e-15)
  }
}

test "the others take over from a wheel that's at its greatest torque" {
  var set = WheelSet.new(four_wheels(), none)
  expect is_near(set.made(x_axis * 0.015), x_axis * 0.015, 1e-15)
  expect set.wheels[0].torque.is_near(0.01, 1e-15)
}

test "the others take over from a wheel that's full" {
  var designs = four_wheels()
  designs[0].initial_momentum = 0.2
  var set = WheelSet.new(designs, none)
  expect is_near(set.made(x_axis * 0.004), x_axis * 0.004, 1e-15)
  expect set.wheels[0].torque == 0.0
}

test "the others take over even if they lean toward the torque by under a degree" {
  var designs = three_wheels() + [wheel_on("S", vec3(1.0, 1.0, 0.01))]
  designs[2].initial_momentum = 0.2
  var set = WheelSet.new(designs, none)
  expect is_near(set.made(z_axis * 1e-5), z_axis * 1e-5, 1e-15)
}

test "the wheels that take over aren't spent on an axis that's weak enough to be dead" {
  axes = [x_axis, y_axis, -x_axis, -y_axis]
  var designs = axes.map(axis => wheel_on("", axis + z_axis * 0.0086))
  designs[0].initial_momentum = 0.2
  var set = WheelSet.new(designs, none)
  made = set.made(x_axis * 0.004 + z_axis * 0.001)
  expect is_near(made, x_axis * 0.004, 1e-4)
  expect set.wheels[1].torque.abs() < 1e-3 and set.wheels[3].torque.abs() < 1e-3
}

test "two wheels make the part of a torque that they can" {
  var set = WheelSet.new(three_wheels(), 2)
  expect set.span.dead_axes.size == 1
  expect is_near(set.made(vec3(0.001, 0.002, 0.003)), x_axis * 0.001 + y_axis * 0.002, 1e-15)
}

test "wheels that spin against each other slow down, without turning the craft" {
  var designs = four_wheels()
  for edit design in designs[..3] { design.initial_momentum = 0.1 }
  designs[3].initial_momentum = -0.1 * F64(3.0).sqrt()
  var set = WheelSet.new(designs, none)
  for _ in 0..600 { expect is_near(set.made(zero), zero, 1e-15) }
  expect set.wheels.all(wheel => wheel.momentum.abs() / wheel.design.max_momentum < 0.001)
}

test "opposed wheels slow with a time constant of a minute, and a long step doesn't overshoot" {
  var designs = three_wheels() + three_wheels()
  designs[0].initial_momentum = 0.1
  designs[3].initial_momentum = -0.1
  var set = WheelSet.new(designs, none)
  for _ in 0..600 { set.drive(zero, 0.1) }
  expect set.wheels[0].momentum.is_near(0.1 * F64(-1.0).exp(), 1e-4)
  set.drive(zero, 600.0)
  expect set.wheels[0].momentum.is_near(0.0, 1e-15)
}

test "wheels that are asked for no torque make none, about a dead axis either" (
  wheels: List<SampleWheel<FlatAxis>>,
  turned: GridPoint,
) {
  var set = WheelSet.new(wheels.filter_map(wheel => wheel.design(turned.vector())), none)
  for _ in 0..3 { expect is_near(set.made(zero), zero, 1e-12) }
}

test "wheels that store nothing between them are slowed, even if they have a dead axis" (
  wheels: List<SampleWheel<FlatAxis>>,
  turned: GridPoint,
) {
  forward = wheels.filter_map(wheel => wheel.design(turned.vector()))
  backward =
    forward.map(wheel => WheelDesign { ..wheel, initial_momentum: -wheel.initial_momentum })
  var set = WheelSet.new(forward + backward, none)
  set.drive(zero, 30.0)
  for wheel in set.wheels {
    expect wheel.momentum.is_near(wheel.design.initial_momentum / 2.0, 1e-9)
  }
}

test "whatever is asked, the limits hold and a failed wheel stays still" (
  torques: List<GridPoint>,
  failed: FailedWheel,
) {
  var designs = four_wheels()
  for edit design in designs { design.initial_momentum = 0.15 }
  var set = WheelSet.new(designs, failed)
  for torque in torques {
    before = set.wheels
    set.drive(torque.vector() * 0.01, 10.0)
    expect set.wheels[failed].torque == 0.0 and set.wheels[failed].momentum == 0.0
    for index, wheel in set.wheels {
      expect wheel.torque.abs() <= 0.01 and wheel.momentum.abs() <= 0.2
      expect wheel.momentum.is_near(before[index].momentum + wheel.torque * 10.0, 1e-15)
    }
  }
}

type Strength = Int where 1 <= it <= 4

// The torque is the nearest possible one exactly when every wheel that could bring it nearer is at
// its limit.
test "no torque is left unmade that some wheel had room for" (
  wheels: [(SampleWheel<GridPoint>, Strength); 5],
  torque: GridPoint,
) {
  designs = wheels.filter_map(((wheel, strength)) => {
    large = WheelDesign {
      ..try wheel.design(),
      max_torque: F64(strength) * 0.25,
      max_momentum: 3.0,
    }

    filled(large, wheel.level)
  })

  var set = WheelSet.new(designs, none)
  ranges = set.wheels.map(wheel => wheel.torque_range(1.0))
  missing = torque.vector() * 0.4 - set.made(torque.vector() * 0.4)

  // The wheels don't chase torque about a dead axis, even one that they lean toward a little.
  leans = set.span.dead_axes.flat_map(dead => designs.map(design => design.axis.dot(dead)))
  ignored = 1e-6 + 2.0 * math.sum_of(leans, lean => lean * lean).sqrt() * missing.length()
  for index, wheel in set.wheels {
    pull = wheel.design.axis.dot(missing)
    if pull > ignored { expect wheel.torque.is_near(ranges[index].1, 1e-9) }
    if pull < -ignored { expect wheel.torque.is_near(ranges[index].0, 1e-9) }
  }
}
