fn timed(start: Duration, end: Duration) -> Window { Window { start, end } }

test "targets may be in any order, and may overlap" {
  windows = [timed(30s, 40s), timed(10s, 20s), timed(15s, 30s)]
  expect stretch_from(windows, 0s) == Stretch { end: 10s, exposing: [], aim: 1 }
  expect stretch_from(windows, 10s) == Stretch { end: 15s, exposing: [1], aim: 1 }
  expect stretch_from(windows, 15s) == Stretch { end: 20s, exposing: [1, 2], aim: 1 }
  expect stretch_from(windows, 20s) == Stretch { end: 30s, exposing: [2], aim: 2 }
  expect stretch_from(windows, 30s) == Stretch { end: 40s, exposing: [0], aim: 0 }
  expect stretch_from(windows, 40s) is none
}

test "in a tie, the camera goes to the target that's listed first" {
  windows = [timed(5s, 9s), timed(5s, 7s)]
  expect stretch_from(windows, 0s) == Stretch { end: 5s, exposing: [], aim: 0 }
}
