All wheels working: 1 of 1 captured
WARNING: the wheels can't turn the craft about all three axes. They make torque only about body axis [1, 0, 0].
Target  Start s  End s  Tolerance °  Worst error °  Verdict
Star        300    310       0.1000         0.0000  captured
Peak wheel momentum: X 50%. Stored at the end: 0.0050 N·m·s.

Wheel X failed: 1 of 1 captured
WARNING: the wheels can't turn the craft about all three axes. They make no torque at all.
Target  Start s  End s  Tolerance °  Worst error °  Verdict
Star        300    310       0.1000         0.0000  captured

Pictures that survive the loss of any one wheel: 1 of 1
Target  All wheels  No X      Survives
Star    captured    captured  yes
WARNING: the craft can't turn about all three axes without any one of: X.
