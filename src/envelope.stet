// The torques that a set of wheels can make. They fill a polyhedron, each of whose faces is
// parallel to two of the wheels' axes.
import math
import ./geometry { Vector }
import ./span { has_leverage }
import ./wheel_set { WheelSet }

// Two opposite faces, and their distance from the center.
data Faces { normal: Vector, torque: F64 }

pub type Envelope { faces: List<Faces> }

// The envelope is left open along a dead axis, so that what the wheels can't do doesn't hold back
// what they can.
pub fn Envelope.of(set: WheelSet) -> Envelope {
  wheels = set.working()
  axes = wheels.map(wheel => wheel.axis)
  edges = axes + set.span.dead_axes
  var faces = List<Faces>()
  for index, first in edges {
    for second in edges[..index] {
      normal = first.cross(second).normalize() else continue
      if not has_leverage(axes, normal) { continue }
      torque = math.sum_of(wheels, wheel => wheel.axis.dot(normal).abs() * wheel.max_torque)
      faces.push(Faces { normal, torque })
    }
  }

  Envelope { faces }
}

// Returns how many times over the wheels could make this torque, which is infinite for no torque.
pub fn Envelope.multiple(self, torque: Vector) -> F64 {
  var least = F64.infinity()
  for faces in @faces {
    least = min(least, faces.torque / faces.normal.dot(torque).abs())
  }

  least
}
