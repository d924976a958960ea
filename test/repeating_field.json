{
  "inertia_kg_m2": [[2, 0, 0], [0, 2, 0], [0, 0, 2]],
  "wheels": [
    {"name": "X", "axis": [1, 0, 0], "max_torque_nm": 0.01, "max_momentum_nms": 0.2, "initial_momentum_nms": 0.1}
  ],
  "coils": {"max_dipole_am2": [50, 50, 50], "unload_time_s": 100},
  "field": {"repeats": true, "samples": [
    {"time_s": 0, "nanotesla": [0, 30000, 0]},
    {"time_s": 50, "nanotesla": [0, 0, 30000]},
    {"time_s": 100, "nanotesla": [0, 30000, 0]}
  ]},
  "targets": [
    {"name": "Star", "start_s": 300, "exposure_s": 10, "direction": [0, 0, 1], "tolerance_deg": 0.1}
  ]
}
