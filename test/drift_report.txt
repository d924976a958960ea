All wheels working: 2 of 3 captured
Target  Start s  End s  Tolerance °  Worst error °  Verdict
Long        100    210       0.1000         0.0286  captured
Short         0      5       0.1000         0.0275  captured
Aside         2      3       1.0000        90.0004  missed: off target at the start
Peak wheel momentum: X 52%, Y 0%, Z 0%, Spare 26%. Stored at the end: 0.2100 N·m·s.

Wheel X failed: 2 of 3 captured
Target  Start s  End s  Tolerance °  Worst error °  Verdict
Long        100    210       0.1000         0.0286  captured
Short         0      5       0.1000         0.0275  captured
Aside         2      3       1.0000        90.0004  missed: off target at the start
Peak wheel momentum: Y 0%, Z 0%, Spare 52%. Stored at the end: 0.2100 N·m·s.

Wheel Y failed: 2 of 3 captured
WARNING: the wheels can't turn the craft about all three axes. They make no torque about body axis [0, 1, 0].
Target  Start s  End s  Tolerance °  Worst error °  Verdict
Long        100    210       0.1000         0.0286  captured
Short         0      5       0.1000         0.0275  captured
Aside         2      3       1.0000        90.0004  missed: off target at the start
Peak wheel momentum: X 52%, Z 0%, Spare 26%. Stored at the end: 0.2100 N·m·s.

Wheel Z failed: 2 of 3 captured
WARNING: the wheels can't turn the craft about all three axes. They make no torque about body axis [0, 0, 1].
Target  Start s  End s  Tolerance °  Worst error °  Verdict
Long        100    210       0.1000         0.0286  captured
Short         0      5       0.1000         0.0275  captured
Aside         2      3       1.0000        90.0004  missed: off target at the start
Peak wheel momentum: X 52%, Y 0%, Spare 26%. Stored at the end: 0.2100 N·m·s.

Wheel Spare failed: 1 of 3 captured
Target  Start s  End s  Tolerance °  Worst error °  Verdict
Long        100    210       0.1000         1.4611  missed: drifted off at 202.2 s
Short         0      5       0.1000         0.0275  captured
Aside         2      3       1.0000        90.0004  missed: off target at the start
Peak wheel momentum: X 100%, Y 0%, Z 0%. Stored at the end: 0.2000 N·m·s.

Pictures that survive the loss of any one wheel: 1 of 3
Target  All wheels  No X      No Y      No Z      No Spare  Survives
Long    captured    captured  captured  captured  missed    no
Short   captured    captured  captured  captured  captured  yes
Aside   missed      missed    missed    missed    missed    no
WARNING: the craft can't turn about all three axes without any one of: Y, Z.
