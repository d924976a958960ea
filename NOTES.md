# Notes

## Open questions about the spec
- **What is a target?** The spec gives no orbit, so a target is a fixed direction in the inertial
  frame. Following a spot on the ground through an exposure isn't simulated.
- **Does roll count as pointing?** Here it doesn't. The pointing error is the angle between the
  camera's axis and the target. The controller stops any roll that it can, but aims for no angle.
- **When does a wheel fail?** Here it has failed and stopped before the day begins. The jolt of a
  wheel that runs down during the day isn't simulated.
- **Is a craft flown if its wheels can't turn it about all three axes?** Here it is, with whatever
  torque they can make, and the report warns of it. So it may still capture a target.

## Rules that must always hold
1. A picture counts as captured only if the camera stayed on target for its whole exposure.
2. Every target gets exactly one verdict in every run.
3. A failed wheel is never commanded, and no wheel is driven past its limits.
4. If my wheels can't turn the craft about all three axes, I'm told so.
5. A picture is said to survive the loss of a wheel only if it was captured without each of them.
6. The coils are off while a picture is being taken.
7. Momentum never comes from nowhere: only the disturbances and the coils change the total.
