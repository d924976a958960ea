// Generated values that several modules' tests use.
import vectors { vec3 }
import ./geometry { Vector }

pub type Small = Int where -3 <= it <= 3

// Whole coordinates are often parallel or in one plane, and exact arithmetic can tell when.
pub data GridPoint { x: Small, y: Small, z: Small }

pub fn GridPoint.vector(self) -> Vector { vec3(F64(@x), F64(@y), F64(@z)) }

pub fn is_near(a: Vector, b: Vector, tolerance: F64) -> Bool { (a - b).length() <= tolerance }
