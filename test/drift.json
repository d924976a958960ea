{
  "inertia_kg_m2": [[2, 0, 0], [0, 2.5, 0], [0, 0, 1.5]],
  "wheels": [
    {"name": "X", "axis": [1, 0, 0], "max_torque_nm": 0.01, "max_momentum_nms": 0.2},
    {"name": "Y", "axis": [0, 1, 0], "max_torque_nm": 0.01, "max_momentum_nms": 0.2},
    {"name": "Z", "axis": [0, 0, 1], "max_torque_nm": 0.01, "max_momentum_nms": 0.2},
    {"name": "Spare", "axis": [-1, 0, 0], "max_torque_nm": 0.01, "max_momentum_nms": 0.4}
  ],
  "coils": {"max_dipole_am2": [0, 0, 0]},
  "control": {"bandwidth_rad_s": 1},
  "disturbances": [{"torque_nm": [0.001, 0, 0], "frame": "body"}],
  "field": {"samples": [{"time_s": 0, "nanotesla": [0, 30000, 0]}]},
  "targets": [
    {"name": "Long", "start_s": 100, "exposure_s": 110, "direction": [0, 0, 1], "tolerance_deg": 0.1},
    {"name": "Short", "start_s": 0, "exposure_s": 5, "direction": [0, 0, 1], "tolerance_deg": 0.1},
    {"name": "Aside", "start_s": 2, "exposure_s": 1, "direction": [1, 0, 0], "tolerance_deg": 1}
  ]
}
