#!/bin/sh
# Gives pictures up in whole days, with the built program.
set -eu

# The example day, with Vega added 100 s after Pleiades ends. $1 is Pleiades' give_up.
fly_with_vega() {
  vega='{"name": "Vega", "start_s": 62100, "exposure_s": 30, "direction": [0.13, -0.77, 0.63], "tolerance_deg": 0.05},'
  sed "s/{\"name\": \"Pleiades\",/$vega & \"give_up\": $1,/" "$(dirname "$0")/../examples/day.json" > mission.json
  "$PROGRAM" mission.json > out
  sed -n '/^Wheel D failed/,/^$/p' out > without_d
  grep -q '^Pleiades  *50000  *62000 .*missed: drifted off at 61180 s$' without_d
}

fly_with_vega false
grep -q '^Vega .*missed: off target at the start$' without_d
fly_with_vega true
grep -q '^Vega .*captured$' without_d

# A crowded day of 5,000 targets. Every other one is far off, and would hold the camera to the end.
awk 'BEGIN {
  print "{\"inertia_kg_m2\": [[2, 0, 0], [0, 2.5, 0], [0, 0, 1.5]], \"wheels\": ["
  for (i = 0; i < 4; i++)
    printf "%s{\"name\": \"W%d\", \"axis\": [%f, %f, 0.7], \"max_torque_nm\": 0.02, \"max_momentum_nms\": 0.4}\n",
      i ? "," : "", i, cos(i * 1.5708), sin(i * 1.5708)
  print "], \"coils\": {\"max_dipole_am2\": [5, 5, 5]}, \"control\": {\"bandwidth_rad_s\": 1},"
  print "\"field\": {\"samples\": [{\"time_s\": 0, \"nanotesla\": [0, 30000, 0]}]}, \"targets\": ["
  for (i = 1; i <= 5000; i++)
    printf "%s{\"name\": \"T%d\", \"start_s\": %d, \"exposure_s\": %d, \"direction\": [%f, %d, %f], \"tolerance_deg\": 0.1, \"give_up\": true}\n",
      (i > 1 ? "," : ""), i, int(i / 2) * 34 + i % 2 * 2, (i % 2 ? 86400 - i * 17 : 2), sin(i / 40), i % 2, cos(i / 40)
  print "]}"
}' > mission.json

"$PROGRAM" mission.json > out

test "$(grep -c '^T[0-9]*[13579] .*missed: off target at the start$' out)" = 12500
grep -qF 'Pictures that survive the loss of any one wheel: 2500 of 5000' out
