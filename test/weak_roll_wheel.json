{
  "inertia_kg_m2": [[2.4, 0.05, -0.02], [0.05, 2.6, 0.04], [-0.02, 0.04, 1.9]],
  "wheels": [
    {"name": "X", "axis": [1, 0, 0], "max_torque_nm": 0.02, "max_momentum_nms": 0.4, "initial_momentum_nms": 0},
    {"name": "Y", "axis": [0, 1, 0], "max_torque_nm": 0.02, "max_momentum_nms": 0.4, "initial_momentum_nms": 0},
    {"name": "Z", "axis": [0, 0, 1], "max_torque_nm": 1e-06, "max_momentum_nms": 0.4, "initial_momentum_nms": 0}
  ],
  "coils": {"max_dipole_am2": [0, 0, 0]},
  "field": {"samples": [{"time_s": 0, "nanotesla": [0, 30000, 0]}]},
  "disturbances": [{"torque_nm": [0, 0, 1e-05], "frame": "body"}],
  "targets": [
    {"name": "Star", "start_s": 0, "exposure_s": 600, "direction": [0, 0, 1], "tolerance_deg": 0.05}
  ]
}
