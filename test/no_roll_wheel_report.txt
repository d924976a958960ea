All wheels working: 1 of 1 captured
WARNING: the wheels can't turn the craft about all three axes. They make no torque about body axis [0, 0, 1].
Target  Start s  End s  Tolerance °  Worst error °  Verdict
Star          0    360       0.0500         0.0000  captured
Peak wheel momentum: X1 0%, X2 0%, Y1 0%, Y2 0%. Stored at the end: 0.0000 N·m·s.

Wheel X1 failed: 1 of 1 captured
WARNING: the wheels can't turn the craft about all three axes. They make no torque about body axis [0, 0, 1].
Target  Start s  End s  Tolerance °  Worst error °  Verdict
Star          0    360       0.0500         0.0000  captured
Peak wheel momentum: X2 0%, Y1 0%, Y2 0%. Stored at the end: 0.0000 N·m·s.

Wheel X2 failed: 1 of 1 captured
WARNING: the wheels can't turn the craft about all three axes. They make no torque about body axis [0, 0, 1].
Target  Start s  End s  Tolerance °  Worst error °  Verdict
Star          0    360       0.0500         0.0000  captured
Peak wheel momentum: X1 0%, Y1 0%, Y2 0%. Stored at the end: 0.0000 N·m·s.

Wheel Y1 failed: 1 of 1 captured
WARNING: the wheels can't turn the craft about all three axes. They make no torque about body axis [0, 0, 1].
Target  Start s  End s  Tolerance °  Worst error °  Verdict
Star          0    360       0.0500         0.0000  captured
Peak wheel momentum: X1 0%, X2 0%, Y2 0%. Stored at the end: 0.0000 N·m·s.

Wheel Y2 failed: 1 of 1 captured
WARNING: the wheels can't turn the craft about all three axes. They make no torque about body axis [0, 0, 1].
Target  Start s  End s  Tolerance °  Worst error °  Verdict
Star          0    360       0.0500         0.0000  captured
Peak wheel momentum: X1 0%, X2 0%, Y1 0%. Stored at the end: 0.0000 N·m·s.

Pictures that survive the loss of any one wheel: 1 of 1
Target  All wheels  No X1     No X2     No Y1     No Y2     Survives
Star    captured    captured  captured  captured  captured  yes
WARNING: the craft can't turn about all three axes without any one of: X1, X2, Y1, Y2.
