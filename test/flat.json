{
  "inertia_kg_m2": [[2, 0, 0], [0, 2, 0], [0, 0, 2]],
  "wheels": [
    {"name": "A", "axis": [0.71, -0.71, 0], "max_torque_nm": 0.01, "max_momentum_nms": 0.2},
    {"name": "B", "axis": [0.41, 0.41, -0.82], "max_torque_nm": 0.01, "max_momentum_nms": 0.2},
    {"name": "C", "axis": [0.8, -0.27, -0.54], "max_torque_nm": 0.01, "max_momentum_nms": 0.2}
  ],
  "coils": {"max_dipole_am2": [0, 0, 0]},
  "field": {"samples": [{"time_s": 0, "nanotesla": [0, 30000, 0]}]},
  "targets": [
    {"name": "Ahead", "start_s": 0, "exposure_s": 1, "direction": [0, 0, 1], "tolerance_deg": 0.1}
  ]
}
