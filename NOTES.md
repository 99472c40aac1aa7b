# Notes

## Rules that must always hold
1. The safety factor that I'm given is never higher than the frame's elastic buckling factor.
2. A tie goes only at a permitted point, and there are never two at one point.
3. Ties for spacing go in first, even if the frame passes without them, and are never taken back.
   Each other new tie goes where it raises the margin most, and none is added once the goal's factors
   are reached. The margin is the least, over the cases, of the factor divided by the required one.
4. I'm told that a layout passes only if that very layout reaches every case's required factor, and
   has no gap longer than the `tie-spacing`.
5. A layout is called tolerant of a missing tie only if it passes, and reaches every case's full
   required factor with each tie removed in turn. The spacing doesn't matter with a tie missing.
6. A frame that can move freely is refused, and gets no safety factor.
7. The forces that I'm shown balance the loads that I gave.
8. If a base must be held down, with every tie in place or any one missing, and the frame isn't then
   free, I'm warned of the greatest such force in any case.
9. A frame that passes without `--tolerant` never FAILS with it.
10. Each greatest force in the tables is what `--case` shows for the case beside it, and no case shows
    a greater one.
11. A `#` inside a word never hides the rest of the line.
12. A frame that slopes or rakes a little takes about as long as its level, plumb twin.
13. Every tie's label in the picture can be read.

## Other rules
The frame:
- Couplers have no free play. One that has some has to be given a lower stiffness.
- Ties are level springs that both pull and push. Bases neither slide nor lift.
- If two lines give the same coupler, the looser one counts.
- Any coupler between tubes of one name is a splice, even a hinge. `coupler a a` splices each `a` at a
  point to the first in the file that it meets there. Spliced tubes share one coupler to any other
  tube at that point, whichever name its line gives first.
- A base, load or tie-point where two tubes of one name meet goes on the first in the file.
- A crossing is named by the nearest millimetre, but analysed where the tubes really cross. A tube's
  crossings at the same millimetre are one joint, and a base, load or tie-point there acts on it.
  Rule 1 is about the frame with that joint. A frame is refused if it moves freely either with such
  things as one, or with them apart.

The search:
- Where no permitted point is within the spacing, the lowest one further up the gap gets the tie, and
  the work goes on from there. So a gap that's left has no permitted point inside it. A point at the
  very top gets no tie for spacing, since that would shorten no gap. The search still stops once the
  goal's factors are reached, since more ties can't close such a gap.
- With `--tolerant`, each extra tie goes where it most raises the margin with the worst loss, which is
  the one with the very least margin. If the frame would then move freely wherever the tie went, it
  goes where it most helps the whole layout.
- Margins within a millionth of each other are equally good, but one that fails is never as good as
  one that passes. That holds for layouts, cases, new ties and backups. Of equally bad cases, the first
  in the file governs. Of equally good tie points, the one that moves furthest in the governing case's
  buckled shape is chosen. For a backup, that's the case which governs with the tie missing.

The report and the picture:
- Factors are printed rounded down. With nothing in compression the factor is "unlimited", and passes.
  A force too small to tell from rounding counts as none only if the frame would stand with it at a
  million times the case's required factor. Otherwise the factor is a number that allows for it.
- A layout that would move freely without some tie isn't tolerant, and gets no factor for that loss.
- A frame that passes with no ties has none to lose. It meets `--tolerant`, but isn't called tolerant.
- `passes` and `FAILS` in the table of cases are about that case's factor alone, and not the spacing.
- A base that's held down against 0.00 kN, as printed, gets no warning. The warnings with every tie in
  place come first, and each kind is in the file's order of bases. A loss is warned of only if it needs
  more than every case does with all ties in place. Where losses print the same force, the tie that's
  named is the first in the table of ties, and then the case is the first in the file.
- The picture's first line is the layout's verdict over all cases, even with `--case`. Of the gaps that
  are too long, it names only the lowest.

Refusals:
- Tubes may not overlap, and a point has one base.
- Points are within 1000 m of 0,0. Other numbers are 0, or from 0.000001 to 1,000,000,000 in size.
  A required factor is at least 1. Those limits hold for a multiplier, and for each part of a load
  once it's multiplied.
- A multiplied load that's refused is a mistake on the case's line, and the message gives the load's
  line too. A group that no case lists is a mistake on its first line. One that's listed at 0 is listed.
- Like a tube, a group or a case can't be named `repeat`. A case may have a group's name.
- The message for an unknown statement lists all of the known ones.
- `--case` exits with 2 for a file that has no cases, and for an unknown name even if the frame is free.
- Of points that move equally far in a free frame, the refusal may name any.
- The picture is never saved over the frame's own file, or any other that holds the very text that
  was read, even if that came through standard input.
