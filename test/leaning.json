{
  "inertia_kg_m2": [[2, 0, 0], [0, 2, 0], [0, 0, 2]],
  "wheels": [
    {"name": "A", "axis": [1, 0, 0.0086], "max_torque_nm": 0.01, "max_momentum_nms": 0.2},
    {"name": "B", "axis": [0, 1, 0.0086], "max_torque_nm": 0.01, "max_momentum_nms": 0.2},
    {"name": "C", "axis": [-1, 0, 0.0086], "max_torque_nm": 0.01, "max_momentum_nms": 0.2},
    {"name": "D", "axis": [0, -1, 0.0086], "max_torque_nm": 0.01, "max_momentum_nms": 0.2}
  ],
  "coils": {"max_dipole_am2": [0, 0, 0]},
  "field": {"samples": [{"time_s": 0, "nanotesla": [0, 30000, 0]}]},
  "targets": [
    {"name": "Ahead", "start_s": 0, "exposure_s": 1, "direction": [0, 0, 1], "tolerance_deg": 0.1}
  ]
}
