# Notes

## Open questions
- **Does "loose-jointed" include free play?** The spec gives couplers only a stiffness, so each is a
  rotational spring, and 0 is a hinge. A coupler with play has to be given a lower stiffness.
- **What must a layout pass with a tie missing?** It's held to the same required factor as the whole
  layout. Some codes allow a lower one.
- **May ties be added to a frame that can move freely without them?** No. It's refused as described,
  with the ties that the file says are already fitted. The engineer can fit one and run it again.

## Rules that must always hold
1. The safety factor that I'm given is never higher than the frame's elastic buckling factor.
2. A tie goes only at a permitted point, and there are never two at one point.
3. Each new tie goes where it raises the factor most, and none is added once the goal is met.
4. I'm told that a layout passes only if that very layout reaches the required factor.
5. A layout is called tolerant of a missing tie only after it passes with each tie removed in turn.
6. A frame that can move freely is refused, and gets no safety factor.
7. The forces that I'm shown balance the loads that I gave.
