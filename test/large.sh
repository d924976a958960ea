#!/bin/sh
# Flies a crowded day: six wheels, 5,000 targets listed last first, and a field sample each second.
# Every other target has a limit on roll.
set -eu

awk 'BEGIN {
  print "{\"inertia_kg_m2\": [[2, 0, 0], [0, 2.5, 0], [0, 0, 1.5]], \"wheels\": ["
  for (i = 0; i < 6; i++)
    printf "%s{\"name\": \"W%d\", \"axis\": [%f, %f, 0.7], \"max_torque_nm\": 0.02, \"max_momentum_nms\": 0.4}\n",
      i ? "," : "", i, cos(i * 1.0472), sin(i * 1.0472)
  print "], \"coils\": {\"max_dipole_am2\": [5, 5, 5]}, \"control\": {\"bandwidth_rad_s\": 1},"
  print "\"disturbances\": [{\"torque_nm\": [2e-5, 0, 1e-5], \"frame\": \"inertial\"}],"
  print "\"field\": {\"samples\": ["
  for (t = 0; t <= 86400; t++)
    printf "%s{\"time_s\": %d, \"nanotesla\": [%d, 4000, %d]}\n",
      t ? "," : "", t, 30000 * sin(t / 450), 30000 * cos(t / 450)
  print "]}, \"targets\": ["
  for (i = 5000; i > 0; i--)
    printf "{\"name\": \"T%d\", \"start_s\": %d, \"exposure_s\": 2, \"direction\": [%f, 0, %f], \"tolerance_deg\": 0.1%s}%s\n",
      i, i * 17, sin(i / 20), cos(i / 20), (i % 2 ? ", \"max_roll_deg_s\": 0.01" : ""), (i > 1 ? "," : "")
  print "]}"
}' > mission.json

"$PROGRAM" mission.json > out

# Each target has one verdict in each of the seven flights.
test "$(grep -c '^T[0-9].*[0-9]  *captured$' out)" = 35000
test "$(grep -c '^T[0-9]' out)" = 40000
grep -qF 'Pictures that survive the loss of any one wheel: 5000 of 5000' out
