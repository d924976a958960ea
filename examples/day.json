{
  "inertia_kg_m2": [[2.4, 0.05, -0.02], [0.05, 2.6, 0.04], [-0.02, 0.04, 1.9]],
  "camera_axis": [0, 0, 1],
  "wheels": [
    {"name": "A", "axis": [1, 1, 1], "max_torque_nm": 0.02, "max_momentum_nms": 0.4},
    {"name": "B", "axis": [-1, 1, 1], "max_torque_nm": 0.02, "max_momentum_nms": 0.4},
    {"name": "C", "axis": [-1, -1, 1], "max_torque_nm": 0.02, "max_momentum_nms": 0.4},
    {"name": "D", "axis": [1, -1, 1], "max_torque_nm": 0.02, "max_momentum_nms": 0.4}
  ],
  "coils": {"max_dipole_am2": [5, 5, 5], "unload_time_s": 300},
  "control": {"bandwidth_rad_s": 0.8, "max_slew_deg_s": 5},
  "disturbances": [
    {"torque_nm": [3e-5, -2e-5, 1e-5], "frame": "inertial"},
    {"torque_nm": [0, 4e-5, 0], "frame": "body", "period_s": 2850, "phase_deg": 30}
  ],
  "field": {"repeats": true, "samples": [
    {"time_s": 0, "nanotesla": [0, 0, 23500]},
    {"time_s": 285, "nanotesla": [-20542, 871, 16883]},
    {"time_s": 570, "nanotesla": [-33238, 3152, -442]},
    {"time_s": 855, "nanotesla": [-33238, 5971, -21857]},
    {"time_s": 1140, "nanotesla": [-20542, 8252, -39181]},
    {"time_s": 1425, "nanotesla": [0, 9123, -45799]},
    {"time_s": 1710, "nanotesla": [20542, 8252, -39181]},
    {"time_s": 1995, "nanotesla": [33238, 5971, -21857]},
    {"time_s": 2280, "nanotesla": [33238, 3152, -442]},
    {"time_s": 2565, "nanotesla": [20542, 871, 16883]},
    {"time_s": 2850, "nanotesla": [0, 0, 23500]},
    {"time_s": 3135, "nanotesla": [-20542, 871, 16883]},
    {"time_s": 3420, "nanotesla": [-33238, 3152, -442]},
    {"time_s": 3705, "nanotesla": [-33238, 5971, -21857]},
    {"time_s": 3990, "nanotesla": [-20542, 8252, -39181]},
    {"time_s": 4275, "nanotesla": [0, 9123, -45799]},
    {"time_s": 4560, "nanotesla": [20542, 8252, -39181]},
    {"time_s": 4845, "nanotesla": [33238, 5971, -21857]},
    {"time_s": 5130, "nanotesla": [33238, 3152, -442]},
    {"time_s": 5415, "nanotesla": [20542, 871, 16883]},
    {"time_s": 5700, "nanotesla": [0, 0, 23500]}
  ]},
  "targets": [
    {"name": "Tokyo Bay", "start_s": 600, "exposure_s": 20, "direction": [0.6, 0, 0.8], "tolerance_deg": 0.05},
    {"name": "Mount Fuji", "start_s": 660, "exposure_s": 20, "direction": [0.5, 0.35, 0.8], "tolerance_deg": 0.05},
    {"name": "Osaka", "start_s": 722, "exposure_s": 15, "direction": [-0.4, 0.5, 0.75], "tolerance_deg": 0.05},
    {"name": "Fukuoka", "start_s": 768, "exposure_s": 15, "direction": [-0.8, -0.1, 0.6], "tolerance_deg": 0.05},
    {"name": "Sapporo", "start_s": 12000, "exposure_s": 30, "direction": [0.1, -0.7, 0.7], "tolerance_deg": 0.05},
    {"name": "Sendai", "start_s": 12042, "exposure_s": 30, "direction": [0.7, -0.4, 0.55], "tolerance_deg": 0.05},
    {"name": "Moon", "start_s": 30000, "exposure_s": 600, "direction": [-0.9, 0.3, -0.3], "tolerance_deg": 0.05},
    {"name": "Pleiades", "start_s": 50000, "exposure_s": 12000, "direction": [0.5, 0.76, 0.41], "tolerance_deg": 0.05},
    {"name": "Naha", "start_s": 86370, "exposure_s": 30, "direction": [0.2, 0.9, 0.4], "tolerance_deg": 0.05}
  ]
}
