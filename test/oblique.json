{
  "inertia_kg_m2": [[2, 0, 0], [0, 2, 0], [0, 0, 2]],
  "wheels": [
    {"name": "X", "axis": [1, 0, 0], "max_torque_nm": 0.02, "max_momentum_nms": 0.4, "initial_momentum_nms": 0.36},
    {"name": "Y", "axis": [0, 1, 0], "max_torque_nm": 0.02, "max_momentum_nms": 0.4, "initial_momentum_nms": 0.36},
    {"name": "Z", "axis": [0, 0, 1], "max_torque_nm": 0.02, "max_momentum_nms": 0.4, "initial_momentum_nms": 0.36}
  ],
  "coils": {"max_dipole_am2": [5, 5, 5]},
  "field": {"repeats": true, "samples": [
    {"time_s": 0, "nanotesla": [0, 0, 23500]},
    {"time_s": 285, "nanotesla": [-20542, 871, 16883]},
    {"time_s": 570, "nanotesla": [-33238, 3152, -442]},
    {"time_s": 855, "nanotesla": [-33238, 5971, -21857]},
    {"time_s": 1140, "nanotesla": [-20542, 8252, -39181]},
    {"time_s": 1425, "nanotesla": [0, 9123, -45799]},
    {"time_s": 1710, "nanotesla": [20542, 8252, -39181]},
    {"time_s": 1995, "nanotesla": [33238, 5971, -21857]},
    {"time_s": 2280, "nanotesla": [33238, 3152, -442]},
    {"time_s": 2565, "nanotesla": [20542, 871, 16883]},
    {"time_s": 2850, "nanotesla": [0, 0, 23500]},
    {"time_s": 3135, "nanotesla": [-20542, 871, 16883]},
    {"time_s": 3420, "nanotesla": [-33238, 3152, -442]},
    {"time_s": 3705, "nanotesla": [-33238, 5971, -21857]},
    {"time_s": 3990, "nanotesla": [-20542, 8252, -39181]},
    {"time_s": 4275, "nanotesla": [0, 9123, -45799]},
    {"time_s": 4560, "nanotesla": [20542, 8252, -39181]},
    {"time_s": 4845, "nanotesla": [33238, 5971, -21857]},
    {"time_s": 5130, "nanotesla": [33238, 3152, -442]},
    {"time_s": 5415, "nanotesla": [20542, 871, 16883]},
    {"time_s": 5700, "nanotesla": [0, 0, 23500]}
  ]},
  "camera_axis": [2, 2, 1],
  "targets": [
    {"name": "Star", "start_s": 600, "exposure_s": 10, "direction": [2, 2, 1], "tolerance_deg": 0.1}
  ]
}
