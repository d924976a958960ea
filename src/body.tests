import vectors { vec3 }
import extra/space { Mat3 }
import ./environment { Disturbance, Field, FieldSample }
import ./geometry { x_axis, y_axis, z_axis, zero }
import ./samples { GridPoint, is_near }

const no_field = Field { samples: [FieldSample { time: 0s, tesla: zero }], repeats: false }
const calm = Environment { field: no_field, disturbances: [] }

const lopsided: Matrix = Mat3 {
  x: vec3(3.0, 0.2, -0.1),
  y: vec3(0.2, 4.0, 0.3),
  z: vec3(-0.1, 0.3, 5.0),
}

fn diagonal(x: F64, y: F64, z: F64) -> Inertia { Inertia.new(Mat3.from_scale(vec3(x, y, z))) }

// Runs for 10 s in steps of 10 ms, with the wheels' momentum growing from zero at a steady rate.
fn after_ten_seconds(
  inertia: Inertia,
  rate: Vector,
  wheel_torque: Vector,
  environment: Environment,
) -> Motion {
  var motion = Motion.new(inertia, Quat.identity(), rate, zero)
  for tick in 0..1000 {
    (from, to) = (10ms * tick, 10ms * (tick + 1))
    stored_before = wheel_torque * from.float_seconds()
    stored_after = wheel_torque * to.float_seconds()
    motion = motion.after(
      Step { from, to, stored_before, stored_after, dipole: zero },
      inertia,
      environment,
    )
  }

  motion
}

test "a wheel that speeds up turns the body the other way" {
  motion = after_ten_seconds(diagonal(3.0, 4.0, 5.0), zero, z_axis * 0.1, calm)
  expect is_near(motion.attitude.to_rotation_vector(), -z_axis, 1e-10)
  expect motion.momentum == zero
}

test "a torque from outside adds its momentum" {
  pushed = Environment {
    ..calm,
    disturbances: [Disturbance { torque: y_axis * 0.04, frame: :body }],
  }

  motion = after_ten_seconds(diagonal(3.0, 4.0, 5.0), zero, zero, pushed)
  expect is_near(motion.momentum, y_axis * 0.4, 1e-10)
  expect is_near(motion.attitude.to_rotation_vector(), y_axis * 0.5, 1e-10)
}

test "a free top precesses at the textbook rate" {
  top = diagonal(2.0, 2.0, 3.0)
  motion = after_ten_seconds(top, vec3(0.1, 0.0, 0.4), zero, calm)
  angle: F64 = 10.0 * 0.4 * (3.0 - 2.0) / 2.0
  expect is_near(motion.rate(top, zero), vec3(0.1 * angle.cos(), 0.1 * angle.sin(), 0.4), 1e-9)
}

// The model is Euler's equation in the body frame, with the attitude as a matrix, by the midpoint
// method. It shares neither the state nor the method with the code.
test "the motion matches Euler's equations" (start: GridPoint, torque: GridPoint) {
  (first_rate, wheel_torque) = (start.vector() * 0.1, torque.vector() * 0.02)
  inverse = lopsided.inverse() else panic("it has one")
  var rate = first_rate, frame: Matrix = Mat3.identity()
  for tick in 0..4000 {
    (time, dt) = (F64(tick) * 0.0025, 0.0025)
    momentum = lopsided.apply(rate) + wheel_torque * time
    mid_rate = rate + inverse.apply(-wheel_torque - rate.cross(momentum)) * (dt / 2.0)
    mid_frame = frame + frame.times(cross_matrix(rate)) * (dt / 2.0)
    mid_momentum = lopsided.apply(mid_rate) + wheel_torque * (time + dt / 2.0)
    rate += inverse.apply(-wheel_torque - mid_rate.cross(mid_momentum)) * dt
    frame += mid_frame.times(cross_matrix(mid_rate)) * dt
  }

  inertia = Inertia.new(lopsided)
  motion = after_ten_seconds(inertia, first_rate, wheel_torque, calm)
  expect is_near(motion.rate(inertia, wheel_torque * 10.0), rate, 1e-5)
  for axis in [x_axis, y_axis] {
    expect is_near(motion.attitude.rotate(axis), frame.apply(axis), 1e-5)
  }
}

fn cross_matrix(v: Vector) -> Matrix {
  Mat3 { x: v.cross(x_axis), y: v.cross(y_axis), z: v.cross(z_axis) }
}

test "the attitude stays a rotation through a fast spin" {
  motion = after_ten_seconds(diagonal(3.0, 4.0, 5.0), z_axis * 20.0, zero, calm)
  expect motion.attitude.rotate(x_axis).length().is_near(1.0, 1e-14)
}

test "an inertia that no body has is refused" {
  expect Inertia.new(Mat3 { ..lopsided, x: vec3(3.0, 0.0, 0.0) }) fails :not_symmetric
  expect diagonal(1.0, 1.0, 0.0) fails :not_positive
  expect diagonal(1.0, -1.0, -1.0) fails :not_positive
  expect diagonal(1.0, 1.0, 2.1) fails :not_physical
  expect diagonal(1.0, 1.0, 2.03) fails :not_physical
  expect diagonal(0.333, 0.333, 0.667).least == 0.333
}
