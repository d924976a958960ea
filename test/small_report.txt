All wheels working: 2 of 2 captured
Target  Start s  End s  Tolerance °  Worst error °  Verdict
Ahead         0      5       0.1000         0.0000  captured
Abeam       100  110.5       0.5000         0.0000  captured
Peak wheel momentum: X 0%, Y 100%, Z 0%. Stored at the end: 0.0000 N·m·s.

Wheel X failed: 2 of 2 captured
WARNING: the wheels can't turn the craft about all three axes. They make no torque about body axis [1, 0, 0].
Target  Start s  End s  Tolerance °  Worst error °  Verdict
Ahead         0      5       0.1000         0.0000  captured
Abeam       100  110.5       0.5000         0.0000  captured
Peak wheel momentum: Y 100%, Z 0%. Stored at the end: 0.0000 N·m·s.

Wheel Y failed: 1 of 2 captured
WARNING: the wheels can't turn the craft about all three axes. They make no torque about body axis [0, 1, 0].
Target  Start s  End s  Tolerance °  Worst error °  Verdict
Ahead         0      5       0.1000         0.0000  captured
Abeam       100  110.5       0.5000        90.0000  missed: off target at the start
Peak wheel momentum: X 0%, Z 0%. Stored at the end: 0.0000 N·m·s.

Wheel Z failed: 2 of 2 captured
WARNING: the wheels can't turn the craft about all three axes. They make no torque about body axis [0, 0, 1].
Target  Start s  End s  Tolerance °  Worst error °  Verdict
Ahead         0      5       0.1000         0.0000  captured
Abeam       100  110.5       0.5000         0.0000  captured
Peak wheel momentum: X 0%, Y 100%. Stored at the end: 0.0000 N·m·s.

Pictures that survive the loss of any one wheel: 1 of 2
Target  All wheels  No X      No Y      No Z      Survives
Ahead   captured    captured  captured  captured  yes
Abeam   captured    captured  missed    captured  no
WARNING: the craft can't turn about all three axes without any one of: X, Y, Z.
