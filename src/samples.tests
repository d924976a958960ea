// Generated values that several modules' tests use.
import vectors { vec3 }
import ./geometry { Vector, x_axis, y_axis, z_axis }
import ./wheel { WheelDesign }

pub type Small = Int where -3 <= it <= 3

// Whole coordinates are often parallel or in one plane, and exact arithmetic can tell when.
pub data GridPoint { x: Small, y: Small, z: Small }

pub fn GridPoint.vector(self) -> Vector { vec3(F64(@x), F64(@y), F64(@z)) }

pub fn is_near(a: Vector, b: Vector, tolerance: F64) -> Bool { (a - b).length() <= tolerance }

// A wheel of 0.01 N·m and 0.2 N·m·s.
pub fn wheel_on(name: Str, axis: Vector) -> WheelDesign {
  WheelDesign {
    name,
    axis: axis.normalize() else panic("it's not zero"),
    max_torque: 0.01,
    max_momentum: 0.2,
  }
}

pub fn three_wheels() -> List<WheelDesign> {
  [wheel_on("X", x_axis), wheel_on("Y", y_axis), wheel_on("Z", z_axis)]
}

pub fn four_wheels() -> List<WheelDesign> { three_wheels() + [wheel_on("S", vec3(1.0, 1.0, 1.0))] }
