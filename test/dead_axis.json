{
  "inertia_kg_m2": [[2, 0, 0], [0, 2, 0], [0, 0, 2]],
  "wheels": [
    {"name": "Y", "axis": [0, 1, 0], "max_torque_nm": 0.02, "max_momentum_nms": 0.4, "initial_momentum_nms": 0.04},
    {"name": "Z", "axis": [0, 0, 1], "max_torque_nm": 0.02, "max_momentum_nms": 0.4, "initial_momentum_nms": 0.04}
  ],
  "coils": {"max_dipole_am2": [5, 5, 5], "unload_time_s": 100},
  "field": {"samples": [{"time_s": 0, "nanotesla": [20000, 20000, 0]}]},
  "targets": [
    {"name": "Star", "start_s": 3000, "exposure_s": 10, "direction": [0, 0, 1], "tolerance_deg": 0.1}
  ]
}
