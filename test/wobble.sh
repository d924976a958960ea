#!/bin/sh
# Flies tops that spin at a turn a second for most of a day, with no torque. Each target lies along
# the momentum, so the camera circles it at one angle for ever.
set -eu

# The arguments are the moments across and along the camera, the rate about x, the targets'
# direction, their tolerance, and when the late one starts.
fly_top() {
  target="\"exposure_s\": 0.0001, \"direction\": $4, \"tolerance_deg\": $5"
  "$PROGRAM" - > out <<END
{"inertia_kg_m2": [[$1, 0, 0], [0, $1, 0], [0, 0, $2]], "wheels": [],
 "coils": {"max_dipole_am2": [0, 0, 0]},
 "field": {"samples": [{"time_s": 0, "nanotesla": [0, 30000, 0]}]},
 "initial_rate_deg_s": [$3, 0, 360],
 "targets": [{"name": "Early", "start_s": 0, $target}, {"name": "Late", "start_s": $6, $target}]}
END
}

expect_rows() {
  printf '%s\n' "$@" > expected
  tail -n 2 out | diff expected -
}

fly_top 2 3.8 0.1194 '[0.2388, 0, 1368]' 0.0095 40000
expect_rows \
  'Early         0      0.0001       0.0095         0.0100  missed: off target at the start' \
  'Late      40000  40000.0001       0.0095         0.0100  missed: off target at the start'

fly_top 2.5 1.9 0.0477 '[0.11925, 0, 684]' 0.0103 40000
expect_rows \
  'Early         0      0.0001       0.0103         0.0100  captured' \
  'Late      40000  40000.0001       0.0103         0.0100  captured'
