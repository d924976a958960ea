import ./geometry { z_axis }

fn timed(start: Duration, end: Duration) -> Target {
  Target { name: "", start, end, subject: :direction(z_axis), tolerance: 1.0 }
}

test "targets may be in any order, and may overlap" {
  targets = [timed(30s, 40s), timed(10s, 20s), timed(15s, 30s)]
  expect stretch_from(targets, 0s) == Stretch { end: 10s, exposing: [], aim: 1 }
  expect stretch_from(targets, 10s) == Stretch { end: 15s, exposing: [1], aim: 1 }
  expect stretch_from(targets, 15s) == Stretch { end: 20s, exposing: [1, 2], aim: 1 }
  expect stretch_from(targets, 20s) == Stretch { end: 30s, exposing: [2], aim: 2 }
  expect stretch_from(targets, 30s) == Stretch { end: 40s, exposing: [0], aim: 0 }
  expect stretch_from(targets, 40s) is none
}

test "in a tie, the camera goes to the target that's listed first" {
  targets = [timed(5s, 9s), timed(5s, 7s)]
  expect stretch_from(targets, 0s) == Stretch { end: 5s, exposing: [], aim: 0 }
}
