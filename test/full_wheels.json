{
  "inertia_kg_m2": [[2, 0, 0], [0, 2, 0], [0, 0, 2]],
  "wheels": [
    {"name": "X", "axis": [1, 0, 0], "max_torque_nm": 0.02, "max_momentum_nms": 0.4, "initial_momentum_nms": 0.4},
    {"name": "Y", "axis": [0, 1, 0], "max_torque_nm": 0.02, "max_momentum_nms": 0.4, "initial_momentum_nms": 0.4},
    {"name": "Z", "axis": [0, 0, 1], "max_torque_nm": 0.02, "max_momentum_nms": 0.4, "initial_momentum_nms": 0.4}
  ],
  "coils": {"max_dipole_am2": [5, 5, 5]},
  "field": {"samples": [{"time_s": 0, "nanotesla": [30000, 11000, 11000]}]},
  "targets": [
    {"name": "Star", "start_s": 600, "exposure_s": 10, "direction": [0, 0, 1], "tolerance_deg": 0.1}
  ]
}
