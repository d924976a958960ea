{
  "inertia_kg_m2": [[2.4, 0.05, -0.02], [0.05, 2.6, 0.04], [-0.02, 0.04, 1.9]],
  "wheels": [
    {"name": "X1", "axis": [1, 0, 0], "max_torque_nm": 0.02, "max_momentum_nms": 0.4},
    {"name": "X2", "axis": [1, 0, 0], "max_torque_nm": 0.02, "max_momentum_nms": 0.4},
    {"name": "Y1", "axis": [0, 1, 0], "max_torque_nm": 0.02, "max_momentum_nms": 0.4},
    {"name": "Y2", "axis": [0, 1, 0], "max_torque_nm": 0.02, "max_momentum_nms": 0.4}
  ],
  "coils": {"max_dipole_am2": [0, 0, 0]},
  "field": {"samples": [{"time_s": 0, "nanotesla": [0, 30000, 0]}]},
  "initial_rate_deg_s": [0, 0, 1],
  "targets": [
    {"name": "Star", "start_s": 0, "exposure_s": 360, "direction": [0, 0, 1], "tolerance_deg": 0.05}
  ]
}
