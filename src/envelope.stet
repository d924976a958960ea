// The torques that a set of wheels can make. They fill a polyhedron, each of whose faces is
// parallel to two of the wheels' axes.
import math
import ./geometry { Vector }
import ./wheel_set { WheelSet }

// Two opposite faces, and their distance from the center.
data Faces { normal: Vector, torque: F64 }

pub type Envelope { faces: List<Faces> }

// The envelope is left open along a dead axis, so that what the wheels can't do doesn't hold back
// what they can.
pub fn Envelope.of(set: WheelSet) -> Envelope {
  wheels = set.working()
  normals = face_normals(wheels.map(wheel => wheel.axis), set.span.dead_axes)
  faces = normals.filter_map(across => {
    normal = try across.normalize()
    torque = math.sum_of(wheels, wheel => wheel.axis.dot(normal).abs() * wheel.max_torque)
    Faces { normal, torque }
  })

  Envelope { faces }
}

// Every face is parallel to every dead axis, which takes the place of one of its two wheels.
fn face_normals(axes: [Vector], dead_axes: [Vector]) -> List<Vector> {
  match dead_axes {
    [] => {
      var normals = List<Vector>()
      for index, first in axes {
        for second in axes[..index] { normals.push(first.cross(second)) }
      }

      normals
    }
    [dead] => axes.map(axis => dead.cross(axis))
    [first, second] => [first.cross(second)]
    else => []
  }
}

// Returns how many times over the wheels could make this torque, which is infinite for no torque.
pub fn Envelope.multiple(self, torque: Vector) -> F64 {
  var least = F64.infinity()
  for faces in @faces {
    least = min(least, faces.torque / faces.normal.dot(torque).abs())
  }

  least
}
