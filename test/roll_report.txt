All wheels working: 2 of 4 captured
Target  Start s  End s  Tolerance °  Worst error °  Verdict
Early         0     10       0.1000         0.0000  captured
Long         10    300       0.1000         0.0000  missed: rolled too fast at 217.4 s
Late        400    410       0.1000         0.0000  missed: rolling at the start
Free        420    430       0.1000         0.0000  captured
Peak wheel momentum: X 0%, Y 0%, Z 100%. Stored at the end: 0.2000 N·m·s.

Wheel X failed: 2 of 4 captured
WARNING: the wheels can't turn the craft about all three axes. They make no torque about body axis [1, 0, 0].
Target  Start s  End s  Tolerance °  Worst error °  Verdict
Early         0     10       0.1000         0.0000  captured
Long         10    300       0.1000         0.0000  missed: rolled too fast at 217.4 s
Late        400    410       0.1000         0.0000  missed: rolling at the start
Free        420    430       0.1000         0.0000  captured
Peak wheel momentum: Y 0%, Z 100%. Stored at the end: 0.2000 N·m·s.

Wheel Y failed: 2 of 4 captured
WARNING: the wheels can't turn the craft about all three axes. They make no torque about body axis [0, 1, 0].
Target  Start s  End s  Tolerance °  Worst error °  Verdict
Early         0     10       0.1000         0.0000  captured
Long         10    300       0.1000         0.0000  missed: rolled too fast at 217.4 s
Late        400    410       0.1000         0.0000  missed: rolling at the start
Free        420    430       0.1000         0.0000  captured
Peak wheel momentum: X 0%, Z 100%. Stored at the end: 0.2000 N·m·s.

Wheel Z failed: 2 of 4 captured
WARNING: the wheels can't turn the craft about all three axes. They make no torque about body axis [0, 0, 1].
Target  Start s  End s  Tolerance °  Worst error °  Verdict
Early         0     10       0.1000         0.0000  captured
Long         10    300       0.1000         0.0000  missed: rolled too fast at 17.4 s
Late        400    410       0.1000         0.0000  missed: rolling at the start
Free        420    430       0.1000         0.0000  captured
Peak wheel momentum: X 0%, Y 0%. Stored at the end: 0.0000 N·m·s.

Pictures that survive the loss of any one wheel: 2 of 4
Target  All wheels  No X      No Y      No Z      Survives
Early   captured    captured  captured  captured  yes
Long    missed      missed    missed    missed    no
Late    missed      missed    missed    missed    no
Free    captured    captured  captured  captured  yes
WARNING: the craft can't turn about all three axes without any one of: X, Y, Z.
