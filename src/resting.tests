// Generated craft that are at rest on target with no disturbance, while their coils shed momentum.
import vectors { vec3 }
import extra/space { Quat }
import ./coils { Coils }
import ./environment { Field, FieldSample }
import ./geometry { z_axis }
import ./mission { Mission }
import ./samples { AnyAxis, GridPoint, SampleWheel, Shape, quiet_mission, target_at }
import ./wheel { WheelDesign }

// A field that changes does so in half an hour, as fast as in a low orbit. Weak wheels have less
// torque than the coils.
pub data Resting {
  shape: Shape,
  camera: GridPoint,
  facing: GridPoint,
  wheels: [SampleWheel<AnyAxis>?; 4],
  has_weak_wheels: Bool,
  coils: GridPoint,
  field: GridPoint,
  later_field: GridPoint?,
}

pub fn Resting.mission(self, length: Duration) -> Mission {
  var mission = Mission { ..quiet_mission([]), inertia: @shape.inertia() }
  mission.camera = @camera.vector().normalize() else z_axis
  mission.initial_attitude = Quat.from_rotation_vector(@facing.vector())
  mission.targets = [
    target_at(length, length + 1s, mission.initial_attitude.rotate(mission.camera)),
  ]

  // The wheels are sized to suit the craft.
  size = mission.inertia.least
  mission.wheels = @wheels.filter_map(wheel => {
    design = try wheel?.design()
    WheelDesign {
      ..design,
      max_torque: size * if @has_weak_wheels { 2e-5 } else { 0.01 },
      max_momentum: size * design.max_momentum,
      initial_momentum: size * design.initial_momentum,
    }
  })

  mission.coils = Coils {
    max_dipole: (vec3(3.0, 3.0, 3.0) - @coils.vector().abs()) * (size * 3.0),
    unload_time: 100s,
  }

  mission.environment.field = Field {
    samples: [
      FieldSample { time: 0s, tesla: @field.vector() * 1e-5 },
      FieldSample { time: 30m, tesla: (@later_field else @field).vector() * 1e-5 },
    ],
    repeats: false,
  }

  mission
}
