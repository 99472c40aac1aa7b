# Notes

## Open questions
None.

## Rules that must always hold
1. The safety factor that I'm given is never higher than the frame's elastic buckling factor.
2. A tie goes only at a permitted point, and there are never two at one point.
3. Each new tie goes where it raises the factor most, and none is added once the goal is met.
4. I'm told that a layout passes only if that very layout reaches the required factor.
5. A layout is called tolerant of a missing tie only after it passes with each tie removed in turn.
6. A frame that can move freely is refused, and gets no safety factor.
7. The forces that I'm shown balance the loads that I gave.
8. If a base must be held down, with every tie in place or any one missing, and the frame isn't then
   free, I'm warned of the greatest such force.
9. A frame that passes without `--tolerant` never FAILS with it.

## Other rules
- Couplers have no free play. One that has some has to be given a lower stiffness.
- With a tie missing, the full factor is required.
- A frame that's free as described, with just its fitted ties, is refused, even if a tie would hold it.
- A frame that's so nearly free that rounding could spoil its factor is refused like a free one. A
  few very short spans don't make it so, but a run of them that's over 50 mm long can.
- A layout that would move freely without some tie isn't tolerant, and gets no factor for that case.
- A frame that passes with no ties has none to lose. It meets `--tolerant`, but isn't called tolerant.
- With `--tolerant`, each extra tie goes where it most raises the factor of the worst missing-tie case.
  If that case would move freely wherever the tie went, it goes where it most helps the whole layout.
- Of equally good tie points, the one that moves furthest in the buckled shape is chosen.
- The search takes back only its last additions, and only if the fully tied layout fails. It tries no
  other removals or swaps.
- Factors within a millionth of each other are equally good, but a layout that fails is never as good
  as one that passes.
- Factors are printed rounded down. With nothing in compression the factor is "unlimited", and passes.
  A force too small to tell from rounding counts as none only if the frame would stand with it at a
  million times the required factor. Otherwise the factor is a number that allows for it.
- Where a tube's weight makes its force vary between two joints, the greatest compression is used for
  the whole span. So a long span that's loaded mainly by its own weight is rated low, a bare pole
  at a third of its real factor.
- Ties are level springs that both pull and push. Bases neither slide nor lift.
- Forces that hold a base down are compared as they're printed, so one of 0.00 gets no warning. The
  warnings with every tie in place come first, and each kind is in the file's order of bases. Where
  losses print the same force, the tie that's named is the first in the table of pulls.
- If two lines give the same coupler, the looser one counts.
- Tubes of one name that are coupled to each other at a point, as at a splice, share one coupler to
  any other tube there. It goes on the first in the file, whichever name the line gives first.
- Any coupler between tubes of one name is a splice, even a hinge. `coupler a a` couples each `a` at a
  point to the first in the file that it meets there.
- A base, load or tie-point where two tubes of one name meet goes on the first in the file.
- A crossing is named by the nearest millimetre, but analysed where the tubes really cross. A tube's
  crossings at the same millimetre are one joint, and a base, load or tie-point there acts on it.
  Rule 1 is about the frame with that joint. A frame is refused if it moves freely either with such
  things as one, or with them apart.
- Tubes may not overlap, and a point has one base.
- Points are within 1000 m of 0,0. Other numbers are 0, or from 0.000001 to 1,000,000,000 in size.
  The required factor is at least 1.
- The picture is never saved over the frame's own file, or any other that holds the very text that
  was read, even if that came through standard input.
