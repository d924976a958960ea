All wheels working: 1 of 1 captured
Target  Start s  End s  Tolerance °  Worst error °  Verdict
Star        600    610       0.1000         0.0000  captured
Peak wheel momentum: X 90%, Y 90%, Z 90%. Stored at the end: 0.5107 N·m·s.

Wheel X failed: 1 of 1 captured
WARNING: the wheels can't turn the craft about all three axes. They make no torque about body axis [1, 0, 0].
Target  Start s  End s  Tolerance °  Worst error °  Verdict
Star        600    610       0.1000         0.0000  captured
Peak wheel momentum: Y 90%, Z 92%. Stored at the end: 0.4518 N·m·s.

Wheel Y failed: 1 of 1 captured
WARNING: the wheels can't turn the craft about all three axes. They make no torque about body axis [0, 1, 0].
Target  Start s  End s  Tolerance °  Worst error °  Verdict
Star        600    610       0.1000         0.0000  captured
Peak wheel momentum: X 90%, Z 90%. Stored at the end: 0.4380 N·m·s.

Wheel Z failed: 1 of 1 captured
WARNING: the wheels can't turn the craft about all three axes. They make no torque about body axis [0, 0, 1].
Target  Start s  End s  Tolerance °  Worst error °  Verdict
Star        600    610       0.1000         0.0000  captured
Peak wheel momentum: X 90%, Y 90%. Stored at the end: 0.4404 N·m·s.

Pictures that survive the loss of any one wheel: 1 of 1
Target  All wheels  No X      No Y      No Z      Survives
Star    captured    captured  captured  captured  yes
WARNING: the craft can't turn about all three axes without any one of: X, Y, Z.
