All wheels working: 1 of 1 captured
Target  Start s  End s  Tolerance °  Worst error °  Verdict
Star          0    600       0.0500         0.0000  captured
Peak wheel momentum: X 0%, Y 0%, Z 0%. Stored at the end: 0.0006 N·m·s.

Wheel X failed: 0 of 1 captured
WARNING: the wheels can't turn the craft about all three axes. They make no torque about body axis [1, 0, 0].
Target  Start s  End s  Tolerance °  Worst error °  Verdict
Star          0    600       0.0500         0.4977  missed: drifted off at 180 s
Peak wheel momentum: Y 0%, Z 0%. Stored at the end: 0.0006 N·m·s.

Wheel Y failed: 0 of 1 captured
WARNING: the wheels can't turn the craft about all three axes. They make no torque about body axis [0, 1, 0].
Target  Start s  End s  Tolerance °  Worst error °  Verdict
Star          0    600       0.0500         0.7448  missed: drifted off at 151.3 s
Peak wheel momentum: X 0%, Z 0%. Stored at the end: 0.0006 N·m·s.

Wheel Z failed: 1 of 1 captured
WARNING: the wheels can't turn the craft about all three axes. They make no torque about body axis [0, 0, 1].
Target  Start s  End s  Tolerance °  Worst error °  Verdict
Star          0    600       0.0500         0.0000  captured
Peak wheel momentum: X 0%, Y 0%. Stored at the end: 0.0001 N·m·s.

Pictures that survive the loss of any one wheel: 0 of 1
Target  All wheels  No X    No Y    No Z      Survives
Star    captured    missed  missed  captured  no
WARNING: the craft can't turn about all three axes without any one of: X, Y, Z.
