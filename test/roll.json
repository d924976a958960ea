{
  "inertia_kg_m2": [[2, 0, 0], [0, 2, 0], [0, 0, 2]],
  "wheels": [
    {"name": "X", "axis": [1, 0, 0], "max_torque_nm": 0.01, "max_momentum_nms": 0.2},
    {"name": "Y", "axis": [0, 1, 0], "max_torque_nm": 0.01, "max_momentum_nms": 0.2},
    {"name": "Z", "axis": [0, 0, 1], "max_torque_nm": 0.01, "max_momentum_nms": 0.2}
  ],
  "coils": {"max_dipole_am2": [0, 0, 0]},
  "field": {"samples": [{"time_s": 0, "nanotesla": [0, 30000, 0]}]},
  "disturbances": [{"torque_nm": [0, 0, 0.001], "frame": "body"}],
  "targets": [
    {"name": "Early", "start_s": 0, "exposure_s": 10, "direction": [0, 0, 1], "tolerance_deg": 0.1, "max_roll_deg_s": 0.5},
    {"name": "Long", "start_s": 10, "exposure_s": 290, "direction": [0, 0, 1], "tolerance_deg": 0.1, "max_roll_deg_s": 0.5},
    {"name": "Late", "start_s": 400, "exposure_s": 10, "direction": [0, 0, 1], "tolerance_deg": 0.1, "max_roll_deg_s": 0.5},
    {"name": "Free", "start_s": 420, "exposure_s": 10, "direction": [0, 0, 1], "tolerance_deg": 0.1}
  ]
}
