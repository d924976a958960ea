{
  "inertia_kg_m2": [[2.4, 0.05, -0.02], [0.05, 2.6, 0.04], [-0.02, 0.04, 1.9]],
  "camera_axis": [0, 0, 1],
  "wheels": [
    {"name": "A", "axis": [1, 1, 1], "max_torque_nm": 0.02, "max_momentum_nms": 0.4},
    {"name": "B", "axis": [-1, 1, 1], "max_torque_nm": 0.02, "max_momentum_nms": 0.4},
    {"name": "C", "axis": [-1, -1, 1], "max_torque_nm": 0.02, "max_momentum_nms": 0.4},
    {"name": "D", "axis": [1, -1, 1], "max_torque_nm": 0.02, "max_momentum_nms": 0.4}
  ],
  "coils": {"max_dipole_am2": [5, 5, 5], "unload_time_s": 300},
  "control": {"bandwidth_rad_s": 0.8, "max_slew_deg_s": 5},
  "disturbances": [
    {"torque_nm": [3e-5, -2e-5, 1e-5], "frame": "inertial"},
    {"torque_nm": [0, 4e-5, 0], "frame": "body", "period_s": 2850, "phase_deg": 30}
  ],
  "field": {"samples": [
    {"time_s": 0, "nanotesla": [0, 0, 23500]},
    {"time_s": 285, "nanotesla": [-20542, 871, 16883]},
    {"time_s": 570, "nanotesla": [-33238, 3152, -442]},
    {"time_s": 855, "nanotesla": [-33238, 5971, -21857]},
    {"time_s": 1140, "nanotesla": [-20542, 8252, -39181]},
    {"time_s": 1425, "nanotesla": [0, 9123, -45799]},
    {"time_s": 1710, "nanotesla": [20542, 8252, -39181]},
    {"time_s": 1995, "nanotesla": [33238, 5971, -21857]},
    {"time_s": 2280, "nanotesla": [33238, 3152, -442]},
    {"time_s": 2565, "nanotesla": [20542, 871, 16883]},
    {"time_s": 2850, "nanotesla": [0, 0, 23500]}
  ]},
  "orbit": {"altitude_km": 500, "inclination_deg": 97.4, "greenwich_deg": 35.9},
  "targets": [
    {"name": "Sapporo", "start_s": 2145, "exposure_s": 20, "ground": {"latitude_deg": 43.06, "longitude_deg": 141.35}, "tolerance_deg": 0.05},
    {"name": "Sendai", "start_s": 2205, "exposure_s": 20, "ground": {"latitude_deg": 38.27, "longitude_deg": 140.87}, "tolerance_deg": 0.05},
    {"name": "Tokyo Bay", "start_s": 2263, "exposure_s": 20, "ground": {"latitude_deg": 35.5, "longitude_deg": 139.9, "min_elevation_deg": 60}, "tolerance_deg": 0.05},
    {"name": "Mount Fuji", "start_s": 2288, "exposure_s": 10, "ground": {"latitude_deg": 35.36, "longitude_deg": 138.73}, "tolerance_deg": 0.05},
    {"name": "Osaka", "start_s": 2340, "exposure_s": 60, "ground": {"latitude_deg": 34.69, "longitude_deg": 135.5, "min_elevation_deg": 30}, "tolerance_deg": 0.05},
    {"name": "Chichijima", "start_s": 2440, "exposure_s": 20, "ground": {"latitude_deg": 27.09, "longitude_deg": 142.19}, "tolerance_deg": 0.05},
    {"name": "Pleiades", "start_s": 2700, "exposure_s": 60, "direction": [0.5, 0.76, 0.41], "tolerance_deg": 0.05}
  ]
}
