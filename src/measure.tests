import math { pi, tau }
import extra/space { Quat, angle_between }
import ./environment { Disturbance, Wave }
import ./geometry { x_axis, y_axis, z_axis, zero }
import ./orbit { Spot }
import ./samples { GridPoint, Pass, equatorial, quiet_mission, spot_below }
import ./tumbles { Tumble, first_step, short_steps, substeps }

test "an error that peaks between two steps is seen" {
  // The camera leaves at 0.1 rad/s and comes back a second later, so it strays 0.025 rad.
  leaving = View { direction: z_axis, velocity: x_axis * 0.1 }
  back = View { ..leaving, velocity: x_axis * -0.1 }
  expect quick_bound(leaving, back, z_axis, seconds: 1.0, snap: 0.0) >= 0.025
}

test "the allowance between steps goes by the faster end, and stops at half a turn" {
  (first_speed, last_speed) = each((0.1, 0.0), (0.0, 0.1))
  first = View { direction: z_axis, velocity: x_axis * first_speed }
  last = View { direction: z_axis, velocity: x_axis * last_speed }

  // The path is 0.1 at the faster speed, and 0.05 more since it ends that far from a linear one's
  // end.
  expect quick_bound(first, last, z_axis, seconds: 1.0, snap: 0.0).is_near(0.15 / 2.0, 1e-15)
  expect quick_bound(first, last, -z_axis, seconds: 1.0, snap: 0.0) == math.pi
}

test "the worst error is never under either end's, even if the camera is still at both" {
  (on, off) =
    (View { direction: z_axis, velocity: zero }, View { direction: x_axis, velocity: zero })
  expect quick_bound(on, off, each(z_axis, x_axis), seconds: 1.0, snap: 0.0)
    .is_near(math.pi / 2.0, 1e-15)
}

fn Moment.camera(self, mission: Mission) -> Vector { @motion.attitude.rotate(mission.camera) }

fn true_worst(moments: [Moment], spot: Spot, mission: Mission) -> F64 {
  moments
      .map(at => angle_between(at.camera(mission), mission.sightline(spot, at.time).direction))
      .max()
    else panic("there are some")
}

fn chord(angle: F64) -> F64 { 2.0 * (angle / 2.0).sin() }

// The craft starts with the spot along `facing`, or else on target. A steady torque is then added
// that brings the camera back toward where it began, which moves the peak away from the ends.
test "the worst error from a spot is never under the true one, and is near it, in any tumble" (
  tumble: Tumble,
  pass: Pass,
  facing: GridPoint?,
) {
  var mission = tumble.mission()
  mission.orbit = pass.orbit()
  toward_spot = facing?.vector().normalize() else mission.camera
  mission.initial_attitude = Quat.rotation_between(
    toward_spot,
    mission.sightline(pass.spot(), 0s).direction,
  ) else panic("both are unit vectors")
  for _ in 0..3 {
    (before, after) = first_step(mission, x_axis)
    moments = short_steps(before, after, mission)
    truth = true_worst(moments, pass.spot(), mission)
    found = Leg.new(before, after, mission).worst_error(:ground(pass.spot()))

    // The long step doesn't end quite where the short ones do.
    slack = (after.camera(mission) - moments[substeps].camera(mission)).length() + 1e-13
    seconds = after.time.float_seconds()
    fastest = moments.map(at => at.rate(mission).length()).max() else panic("there are some")
    path = (fastest + pass.orbit().sightline_pace()) * seconds

    // Torques get an allowance for how far they could push the camera, even if they cancel. It's on
    // the chord, which near a half turn is worth more of an angle.
    most_torque = math.sum_of(mission.environment.disturbances, push => push.torque.length())
      + math.sum_of(mission.wheels, wheel => wheel.max_torque)
      + fastest * before.motion.momentum.length()
    bend = path.powi(2) + most_torque * seconds.powi(2) / mission.inertia.least
    expect truth - slack <= found and chord(found) <= chord(truth) + slack + bend / 10.0

    turn = before.motion.attitude.inverse().times(after.motion.attitude).to_rotation_vector()
    torque = mission.inertia.matrix.apply(turn) * (-2.0 / seconds.powi(2))
    mission.environment.disturbances.push(Disturbance { torque, frame: :body })
  }
}

// The craft has no wheels, and the spot starts straight below it, along -x.
fn worst_in_first_step(camera: Vector, rate: Vector, disturbances: [Disturbance] = []) -> F64 {
  var mission = Mission {
    ..quiet_mission([]),
    wheels: [],
    camera,
    initial_rate: rate,
    orbit: equatorial,
  }

  mission.environment.disturbances = copy disturbances
  (before, after) = first_step(mission, x_axis)
  Leg.new(before, after, mission).worst_error(:ground(spot_below(equatorial, 0s)))
}

const following = equatorial.sightline(spot_below(equatorial, 0s), 0s).rate()

test "a camera that turns with the spot isn't charged for the 0.0014 rad that both sweep" {
  expect worst_in_first_step(-x_axis, following) < 2e-9
}

test "an error that only grows gets no allowance" {
  expect worst_in_first_step(y_axis, following * 0.0).is_near(pi / 2.0 + following.z * 0.1, 2e-9)
}

test "a spot that passes straight behind the camera during a step is half a turn off" {
  expect worst_in_first_step((x_axis + y_axis * 7e-4).normalize_or_zero(), following * 0.0) == pi
}

// The steady torque cancels the wave's mean, so the camera ends the step on the spot and at its
// rate. In the middle it's 9.3645e-7 rad off.
test "a camera that leaves the spot and comes back within a step is seen to" {
  half_step = tau / 3.2 * 0.05
  wave = Wave { period: 3.2s, phase: tau / 4.0 - half_step }
  pushes = [
    Disturbance { torque: z_axis * 1.4, frame: :body, wave },
    Disturbance { torque: z_axis * (-1.4 * half_step.sin() / half_step), frame: :body },
  ]
  expect worst_in_first_step(-x_axis, following, pushes) > 9.3645e-7
}
