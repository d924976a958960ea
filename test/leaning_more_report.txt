All wheels working: 1 of 1 captured
Target  Start s  End s  Tolerance °  Worst error °  Verdict
Ahead         0      1       0.1000         0.0000  captured
Peak wheel momentum: A 0%, B 0%, C 0%, D 0%. Stored at the end: 0.0000 N·m·s.

Wheel A failed: 1 of 1 captured
WARNING: the wheels can't turn the craft about all three axes. They make no torque about body axis [0.009, 0, 1].
Target  Start s  End s  Tolerance °  Worst error °  Verdict
Ahead         0      1       0.1000         0.0000  captured
Peak wheel momentum: B 0%, C 0%, D 0%. Stored at the end: 0.0000 N·m·s.

Wheel B failed: 1 of 1 captured
WARNING: the wheels can't turn the craft about all three axes. They make no torque about body axis [0, 0.009, 1].
Target  Start s  End s  Tolerance °  Worst error °  Verdict
Ahead         0      1       0.1000         0.0000  captured
Peak wheel momentum: A 0%, C 0%, D 0%. Stored at the end: 0.0000 N·m·s.

Wheel C failed: 1 of 1 captured
WARNING: the wheels can't turn the craft about all three axes. They make no torque about body axis [-0.009, 0, 1].
Target  Start s  End s  Tolerance °  Worst error °  Verdict
Ahead         0      1       0.1000         0.0000  captured
Peak wheel momentum: A 0%, B 0%, D 0%. Stored at the end: 0.0000 N·m·s.

Wheel D failed: 1 of 1 captured
WARNING: the wheels can't turn the craft about all three axes. They make no torque about body axis [0, -0.009, 1].
Target  Start s  End s  Tolerance °  Worst error °  Verdict
Ahead         0      1       0.1000         0.0000  captured
Peak wheel momentum: A 0%, B 0%, C 0%. Stored at the end: 0.0000 N·m·s.

Pictures that survive the loss of any one wheel: 1 of 1
Target  All wheels  No A      No B      No C      No D      Survives
Ahead   captured    captured  captured  captured  captured  yes
WARNING: the craft can't turn about all three axes without any one of: A, B, C, D.
