#!/bin/sh
# Flies a crowded day of ground targets: 2,000 spots, each straight below the craft as its exposure
# begins. Every tenth needs the craft so high that it goes out of view.
set -eu

awk 'BEGIN {
  print "{\"inertia_kg_m2\": [[2, 0, 0], [0, 2.5, 0], [0, 0, 1.5]], \"wheels\": ["
  for (i = 0; i < 4; i++)
    printf "%s{\"name\": \"W%d\", \"axis\": [%f, %f, 0.7], \"max_torque_nm\": 0.02, \"max_momentum_nms\": 0.4}\n",
      i ? "," : "", i, cos(i * 1.5708), sin(i * 1.5708)
  print "], \"coils\": {\"max_dipole_am2\": [0, 0, 0]}, \"control\": {\"bandwidth_rad_s\": 1},"
  print "\"field\": {\"samples\": [{\"time_s\": 0, \"nanotesla\": [0, 30000, 0]}]},"
  print "\"camera_axis\": [-1, 0, 0], \"orbit\": {\"altitude_km\": 500, \"inclination_deg\": 60},"
  print "\"targets\": ["
  degrees = 45 / atan2(1, 1)
  for (i = 1; i <= 2000; i++) {
    t = i * 43
    u = t * sqrt(398600.4418 / 6878.137 ^ 3)
    x = cos(u); y = sin(u) / 2; z = y * sqrt(3)
    east = atan2(y, x) - 7.292115e-5 * t
    printf "%s{\"name\": \"T%d\", \"start_s\": %d, \"exposure_s\": 5, \"tolerance_deg\": 0.005, ", (i > 1 ? "," : ""), i, t
    printf "\"ground\": {\"latitude_deg\": %f, \"longitude_deg\": %f, \"min_elevation_deg\": %d}}\n",
      atan2(z, sqrt(x * x + y * y)) * degrees, atan2(sin(east), cos(east)) * degrees, (i % 10 ? 85 : 87)
  }
  print "]}"
}' > mission.json

"$PROGRAM" mission.json > out

test "$(grep -c '^T[0-9]*0 .*missed: went out of view at' out)" = 1000
grep -qF 'Pictures that survive the loss of any one wheel: 1800 of 2000' out
