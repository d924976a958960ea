{
  "inertia_kg_m2": [[3, 0, 0], [0, 3, 0], [0, 0, 3]],
  "wheels": [
    {"name": "X", "axis": [1, 0, 0], "max_torque_nm": 0.01, "max_momentum_nms": 0.2},
    {"name": "Y", "axis": [0, 1, 0], "max_torque_nm": 0.01, "max_momentum_nms": 0.2},
    {"name": "Z", "axis": [0, 0, 1], "max_torque_nm": 0.01, "max_momentum_nms": 0.2}
  ],
  "coils": {"max_dipole_am2": [0, 0, 0]},
  "field": {"samples": [{"time_s": 0, "nanotesla": [0, 30000, 0]}]},
  "camera_axis": [-1, 0, 0],
  "orbit": {"altitude_km": 35786, "inclination_deg": 0},
  "targets": [
    {"name": "Below", "start_s": 100, "exposure_s": 20, "ground": {"latitude_deg": 0, "longitude_deg": 0}, "tolerance_deg": 0.001}
  ]
}
