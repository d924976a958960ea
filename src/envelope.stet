// The torques that a set of wheels can make. They fill a polyhedron, each of whose faces is
// parallel to two of the wheels' axes.
import math
import ./bounds { Bound }
import ./geometry { Vector, zero }
import ./wheel_set { WheelSet }

// Two opposite faces, and their distance from the center. The momenta that the wheels can store
// fill a polyhedron whose faces lie the same ways.
data Faces { normal: Vector, torque: F64, momentum: F64 }

pub type Envelope { faces: List<Faces> }

// The envelope is left open along a dead axis, so that what the wheels can't do doesn't hold back
// what they can.
pub fn Envelope.of(set: WheelSet) -> Envelope {
  wheels = set.working()
  normals = face_normals(wheels.map(wheel => wheel.axis), set.span.dead_axes)
  faces = normals.filter_map(across => {
    normal = try across.normalize()
    torque = math.sum_of(wheels, wheel => wheel.axis.dot(normal).abs() * wheel.max_torque)
    momentum = math.sum_of(wheels, wheel => wheel.axis.dot(normal).abs() * wheel.max_momentum)
    Faces { normal, torque, momentum }
  })

  Envelope { faces }
}

// Every face is parallel to every dead axis, which takes the place of one of its two wheels.
fn face_normals(axes: [Vector], dead_axes: [Vector]) -> List<Vector> {
  match dead_axes {
    [] => {
      var normals = List<Vector>()
      for index, first in axes {
        for second in axes[..index] { normals.push(first.cross(second)) }
      }

      normals
    }
    [dead] => axes.map(axis => dead.cross(axis))
    [first, second] => [first.cross(second)]
    else => []
  }
}

// Returns how many times over the wheels could make this torque, which is infinite for no torque.
pub fn Envelope.multiple(self, torque: Vector) -> F64 {
  var least = F64.infinity()
  for faces in @faces {
    least = min(least, faces.torque / faces.normal.dot(torque).abs())
  }

  least
}

// Returns the part of this torque that's past the face that limits it most, or zero if none does.
pub fn Envelope.excess(self, torque: Vector) -> Vector {
  faces = @faces.min_by(faces => faces.torque / faces.normal.dot(torque).abs()) else return zero
  along = faces.normal.dot(torque)
  faces.normal * (along - along.clamp(-faces.torque, faces.torque))
}

// Returns how far this momentum is past what the wheels can store, or 0 if it isn't.
pub fn Envelope.overflow(self, momentum: Vector) -> F64 {
  var most = 0.0
  for faces in @faces {
    most = max(most, faces.normal.dot(momentum).abs() - faces.momentum)
  }

  most
}

// Returns the bounds on an outside torque that the wheels can take up for this long. They also keep
// the room to bring the craft to rest, when they'd store all of its `momentum`.
pub fn Envelope.bounds(self, set: WheelSet, momentum: Vector, seconds: F64) -> List<Bound> {
  var bounds = List<Bound>()
  for faces in @faces {
    for normal in [faces.normal, -faces.normal] {
      room = max(faces.momentum - normal.dot(momentum), 0.0)
      bounds.push(Bound { normal, most: min(set.most_torque(normal, seconds), room / seconds) })
    }
  }

  bounds
}
