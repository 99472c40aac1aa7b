# scaffold-ties

Finds the load at which a plane scaffold frame buckles, with loose couplers included, and adds wall
ties where they raise it most, until the required safety factor is reached. It draws the buckled
shape, and lists the forces in the tubes and the pull on each tie.

    stet build
    tmp/main examples/independent.txt
    tmp/main examples/independent.txt --tolerant --svg tmp/shape.svg
    tmp/main golden/four_cases.txt --case storm-in

`--tolerant` goes on adding ties until the frame passes with any one of them missing. `--svg` also
draws the shape to scale. `--case` shows one of a file's [load cases](#load-cases). The exit code is 0
if the goal is met, 1 if it isn't, 2 for bad input or a file that can't be read or written, and 3 if
the frame can move freely. The first run prints:

    PASSES with 4 ties: the buckling factor is 3.762, and 3 is required.
    Not tolerant of a missing tie: without the tie at 0.3,16 the factor is 1.683.

    The buckled shape, exaggerated, with the wall on the left:
    |====⠸⡉⠉⠉⠉⠉⠉⠙⡄    tie at 0.3,16
    |     ⠱⡀     ⠘⡄
    |      ⢣      ⠱⡀
    |      ⠈⡏⠉⠉⠉⠉⠉⠉⢇
    |       ⢱      ⢸
    |       ⡜      ⢸
    |      ⢠⠋⠉⠉⠉⠉⠉⢉⠇
    |     ⢀⠎      ⡜
    |    ⢀⠎      ⡜
    |===⢀⠎⠉⠉⠉⠉⠉⠉⡝     tie at 0.3,10
    |   ⡸      ⢰⠁
    |   ⡇      ⡎
    |   ⡏⠉⠉⠉⠉⠉⠉⢱
    |   ⢸      ⠸⡀
    |    ⡇      ⢣
    |====⢸⠉⠉⠉⠉⠉⠉⢹     tie at 0.3,6
    |    ⢸       ⡇
    |    ⢸      ⢰⠁
    |====⡜⠉⠉⠉⠉⠉⠉⢹     tie at 0.3,4
    |    ⡇      ⡇
    |   ⢸       ⡇
    |   ⢸⠉⠉⠉⠉⠉⠉⠉⡇
    |   ⠘⡄      ⡇
    |    ⡇      ⢣
    |    ⠈      ⠈

    Tie added at    Factor
    (as described)   0.987
    0.3,4            1.658
    0.3,10           2.587
    0.3,6            3.762

    Tie at          Pull kN  Leaning pull kN  Leaning push kN  Factor without it
    0.3,16  fitted     0.54             0.60             0.00              1.683
    0.3,10  added      1.16             1.20             0.00              2.343
    0.3,6   added      0.43             0.36             0.00              2.587
    0.3,4   added      0.74             0.82             0.00              2.089

    Tube     From    To      Compression kN  Moment kNm
    inner    0.3,0   0.3,2             7.06        0.17
    inner    0.3,2   0.3,4             6.93        0.17
    …

- The **factor** multiplies every load, the tubes' weight and the wind included.
- **Pull** and the tubes' forces are first-order, under the loads as given. A negative pull is a
  push, and a negative compression is tension.
- **Leaning pull** and **Leaning push** are the greatest second-order pull and push on a tie, with the
  frame out of plumb either way. Each is 0.00 if the tie never gets that kind of force, and both say
  `buckled` if the frame buckles under the loads as given.
- A **warning** names each base that has to be held down, with the first-order force under the loads
  as given. If a missing tie would make that force greater, another names the worst such tie. A loss
  that leaves the frame free is skipped. Warnings change no verdict or exit code.

In the picture, each tie has a ring where it meets the frame, and a label with its place and its pull.
The labels run down from the highest tie, with the smaller x first at one height. Each is level with
its tie unless those above push it down, and the picture grows to hold them all.

If a required factor is out of reach, the search goes on until every permitted point has a tie. A tie
can lower the factor, by drawing wind into a brace. So if the fully tied layout fails, the report and
the picture are of the layout with the highest factor that the search went through, or the last of
equally good ones. If that's an earlier one, the report also gives the fully tied factor. The exit
code is 1 either way, even if the earlier layout passes.

The search tries no other removals or swaps. A layout that it never went through may meet the goal
when the reported one doesn't, or meet it with fewer ties.

This is elastic buckling in one plane, under the loads that are given, and it isn't a design to any
code. Give each wind direction and each deck loading a case of its own, and read the
[limits](#limits) before you rely on a report.

## Describing a frame
A file has a statement on each line, in any order. A point is `x,y` in metres, to the millimetre. x
runs out from the wall, and y runs up. Tubes may share a name.

A `#` starts a comment where it begins a word: first on its line, or after white space. Anywhere else
it's an ordinary character, so `bay#2` is a name, and `20#heavy` is a bad number.

| Statement | Meaning |
|-|-|
| `require 3` | The safety factor to reach |
| `section steel diameter 48.3 wall 4 modulus 210 mass 4.37` | A kind of tube, in mm, mm, GPa and kg/m. A modulus above 1000 is refused, even if no tube uses it |
| `tube inner steel 0.3,0 0.3,16` | A straight, continuous tube named `inner` |
| `coupler transom inner stiffness 15` | A coupler wherever a `transom` meets or crosses an `inner`, in kNm/rad. 0 is a hinge. Add `at 0.3,6` for just one. Tubes with no coupler aren't joined. |
| `base inner 0.3,0` | A pinned foot. Add `stiffness 20`, in kNm/rad, if it resists turning |
| `deck transom 0.3,16 1.5,16 down 5` | An even load along a tube, in kN/m |
| `wind outer 1.5,0 1.5,16 out 0.2` | The same, away from the wall, or toward it if negative |
| `load outer 1.5,16 down 2 out 0.3` | A point load, in kN. Either part may be left out |
| `tie-point inner 0.3,2 stiffness 800` | A place where the wall can take a tie, and that tie's stiffness in kN/m |
| `tie 0.3,16` | A tie that's already fitted, at a tie-point |
| `tie-spacing 4` | The [greatest gap](#tie-spacing) between ties, in metres of height. It's optional, more than 0 and at most 1000, to the millimetre |
| `lean 1 in 200` | How far out of plumb the frame may be. This is the default |
| `case storm-in work 0.25 gale -1` | A load case, with a multiplier for each group of loads that acts. Add `require 2` for a factor of its own |

`repeat 8 by 0,2` at the end of a line makes 8 of it, each 2 m higher. Repeats can be chained.

`coupler a b`, with different names, is refused if at a point that it applies to, an `a` meets two
tubes named `b` that aren't spliced there. Splice them with a `coupler b b` line, anywhere in the
file, and they share one coupler to the `a`. Or write `coupler b a`, and each gets its own. Or name
them differently.

## Tie spacing
With a `tie-spacing` line, a layout passes only if no gap is longer than that. Only heights count. The
gaps run from the lowest base, through each fitted or added tie above it, to the highest end of any
tube. With a tie missing, only the factor matters.

Before the search, the command works up from the lowest base. Wherever a gap is too long, it adds a
tie as high as the spacing allows, at the smaller x if there's a choice, and goes on from there. These
ties go in even if the factor is enough without them, and are never taken back. The search starts from
that layout. For golden/spaced_then_searched.txt, which has a tie fitted at 6 m:

    Tie added at    Factor
    (as described)   3.054
    0.3,4            3.535  for spacing
    0.3,10           6.285  for spacing
    0.3,12           9.585

If the permitted points are too far apart, the layout FAILS whatever its factor, and the exit code is
1. The other gaps are still closed, the search still looks for the factor, and the report names each
gap that's left. The first example has no tie point at 8 m, so it says this for `tie-spacing 3`:

    The gap from 6 m up to 10 m is longer than the tie spacing of 3 m.

## Load cases
A `deck`, `wind` or `load` line may end with `group NAME`, before any `repeat`. One layout is then
found for all of the file's cases.

    deck tr 0.3,8 1.5,8 down 4 group work repeat 2 by 0,2
    wind std 1.5,0 1.5,10 out 0.8 group gale
    case working work 1 gale 0.25
    case storm-in work 0.25 gale -1 require 2

A multiplier may be 0 or negative. A group that a case doesn't list is at 0 there, but still divides
tubes into spans. The tubes' weight and ungrouped loads act once in every case, so `case bare` is
valid. The file's `require` is still needed, and is each case's default.

Every group has to be listed by some case, and none can be named `require`. Cases need different
names, and can't list a group twice, or one that has no loads. A multiplied load has to be 0 or one
that a line could give, so a deck can't be turned upward.

A layout that keeps any `tie-spacing` passes if every case reaches its required factor, and is
tolerant if they also do with each tie missing. Its **margin** is the least, over the cases, of the
factor divided by the required one. That case **governs**, even if another's factor is lower. The
search compares layouts by their margins, and a layout's factor is always its governing case's:

    PASSES with 3 ties: the buckling factor is 3.023, and 3 is required in case working.
    Not tolerant of a missing tie: without the tie at 0.3,6 the factor is 2.019 in case working.
    Warning: without the tie at 0.3,6, the base at 0.3,0 has to be held down against 4.69 kN in case storm-out.
    …

    Case       Factor  Required
    working     3.023         3  passes
    loading     5.287         4  passes
    …

- The drawing and the picture are of the governing case.
- The warnings, and the tables of ties and tubes, give the greatest forces of any case, and name that
  case. A table has `-` for the case beside 0.00 or `moves freely`, and `buckled` outranks any force.
  Forces are compared as they're printed, and of equally bad cases the first in the file is named.
- The table of ties has no **Pull**. A span's **Compression** and **Tension** are the greatest of the
  cases' positive and negative compressions, each of which is at the end with the larger force.
- `--case NAME` draws that case on the same layout, and gives its own tables of ties and tubes, in the
  form for a file without cases. The rest of the report and the exit code don't change.

## Limits
These can make a frame look safer than it is:
- **Tubes aren't checked for crushing,** nor couplers for slip or anchors for strength, and the report
  doesn't say so. A short tube can pass while it's far beyond its yield stress.
- **The picture's pulls are for one case, so they aren't for choosing anchors.** They're first-order,
  and the case that governs buckling needn't be the windy one. For golden/four_cases.txt the picture
  gives 1.38 kN for a tie that takes 5.75 kN in a storm. Use the report's table of ties.
- **Pulls are with every tie in place, and can double with one missing.** The report doesn't give those
  forces, even for a layout that it calls tolerant.
- **At a splice, the order of the tubes decides which one a coupler holds.** It's the first in the
  file, and the report doesn't say which that was. If the splice is a hinge, swapping two `tube` lines
  can more than double the factor. To choose, name the tubes differently.
- **A lone carriage return doesn't end a line, or a comment.** Only LF or CR LF does. So a load that
  follows a comment and a lone CR is part of that comment, and is left out.
- A frame that would tip over can pass, be tolerant and exit with 0, since the analysis holds its bases
  down. Only a warning says so, and a script that reads just the exit code misses it.
- Any tie counts for the spacing, however soft it is, and even on a tube that isn't joined to the rest.
- A leaning pull or push can be a little low where a span's compression varies along it, as it does
  under the tube's weight. One was 8% low. Loads of 0 that cut the spans shorter bring it closer.
- A span that's in compression at one end and in tension at the other shows only the larger force.
- A run that's refused leaves any earlier picture as it was, so that may still say PASSES.

These err on the safe side:
- A span's greatest compression is used for its whole length. So a long span that's loaded mainly by
  its own weight is rated low, a bare pole at a third of its real factor.
- A frame that's free as described, with just its fitted ties, is refused, even if a tie would hold it.
  That's before any tie for spacing is tried.
- A frame that's so nearly free that rounding could spoil its factor is refused like a free one. A few
  very short spans don't make it so, but a run of them that's over 50 mm long can, such as 200 tie
  points 1 mm apart.

## How it works
Each span has its exact stiffness under axial force (src/beam.stet), so there's no mesh to refine.
The lowest eigenvalue is found by bisection on whether the frame's stiffness is positive definite
(src/buckling.stet). Every free tie point is tried at each step (src/ties.stet). That finds the best
next tie, and not always the fewest ties. Joints that are a few millimetres apart are measured from
one another (src/datums.stet), so that rounding in a very short span doesn't spoil the rest. The
solver works up a tall frame and along a wide one, which keeps its matrix narrow (src/sweep.stet).

A scaffold 100 m tall takes about a second, and a frame of 20 bays and 25 lifts about 8 seconds. One
of 40 bays and 40 lifts takes 3 minutes. Each load case takes up to about as long again. A slight slope or
rake makes little difference.

## What's proved
The proofs show that the right verdict is drawn from the solver's factors. **That those factors are
right is only tested**, and so are reading the file, multiplying each case's loads and working out the
forces. The proofs cover every run that finishes without a panic. A file without cases counts as one case.

Verdicts:
- A layout passes exactly when it has no gap longer than the spacing, and its own ties give every case
  its required factor. If any case falls short, the one that governs does.
- It's tolerant of a missing tie exactly when it passes, and still reaches those factors with each tie
  removed in turn.
- The report's first line starts with PASSES if the layout passes, and otherwise with FAILS. Its
  second starts with Tolerant exactly when the layout is tolerant and has a tie.
- After a report, the exit code is 0 if the goal is met, and otherwise 1. The goal is to pass, or with
  `--tolerant`, to be tolerant. A refused frame, or a picture that can't be saved, gives 2 or more.
- If the solver finds that the frame as described can move freely, the exit code is 3, and no report
  or picture is made. That a frame which stands is never refused is only tested.

Ties:
- Every tie is at a permitted point, no two are at one point, and the fitted ties are kept.
- The layout breaks the spacing only if it would even with a tie at every permitted point.
- The ties for spacing come first, from the bottom up, and are never taken back. A file with no
  `tie-spacing` gets none. Which points get them, and that none is spare, are only tested.
- After those, no tie is added once the goal's factors are reached. The search gives up only after
  it has tied every point. That each tie goes at the best point is only tested.
- Ties are taken back only if the fully tied layout falls short of a factor. The exit code is then 1.
- If any layout that the search went through reached every required factor, so does the one that's
  reported. The search starts with the ties for spacing already in.
- A frame that passes without `--tolerant` never gets a failing layout with it.

Greatest forces. Only the picking is proved, and not gathering the forces or printing them:
- For each base, the missing tie and the case that are picked as worst lift it the most. A loss that
  leaves the frame free is skipped.
- Of a force's values in the cases, the greatest is picked, along with a case that has it.

The solver is proved to agree with its own stability test, but that test isn't proved right:
- A factor above 0 is one at which the test finds the frame stable.
- The factor is "unlimited" exactly when the solver finds no span in compression, and the test finds
  the frame stable at a million times the required factor.

## What's only tested
- That the solver's factor is never too high. Factors are compared with Euler's, Winter's and
  Greenhill's results, and on random scaffolds with a separate finite element analysis. Other tests
  add huge loads beside small ones, cut spans of 1 mm, and make a frame all but free. Crossings that
  round to the same millimetre are analysed as one joint, which can give a higher factor than the
  exact crossings would.
- The allowance for rounding, which is an estimate. A compression that's too slight to tell from
  rounding can be called unlimited, if the frame would stand with it at a million times the required
  factor.
- The forces. Reactions are checked to balance the loads. On random scaffolds, the printed tube
  forces, moments and pulls are compared with the finite elements. Leaning pulls and pushes are
  compared with textbook cases, and on weightless scaffolds with the finite elements.
- The warnings. On random scaffolds they're worked out again with each tie missing, from forces that
  are compared with the finite elements.
- Telling that a frame can move freely, and that a sound one isn't refused. Random heaps of tubes,
  single loose parts on a scaffold, and crossings just beside a base or a tie are compared with an
  exact model of rigid bars.
- That each tie that the search adds is the best one, and with `--tolerant`, that it backs up the
  worst loss. Points that are tuned to within a millionth of the required factor check that one which
  passes is chosen. If the fully tied layout fails, that the one reported has the highest margin on
  the way.
- Where the ties for spacing go, and which gaps are named. On random tie points, they're compared with
  a plain climb up the frame, and with the sorted heights of the ties.
- Load cases. On random scaffolds, each case is compared with a file of its own that's multiplied by
  hand, and with the finite elements. The governing case is checked to be the first with the least
  margin, and each greatest force to be the greatest that `--case` shows.
- Reading the file. Random scaffolds get the same factor with rigid splices, and in any order. Random
  coupler lines either hold every tube that they name, or are refused as ambiguous. Random words are
  read whole up to a comment, and a modulus of any size is read or refused as it should be.
- That a slope or a rake costs little time. Large frames are timed against their level, plumb twins,
  and random ones are checked to get as narrow a matrix.
- That the picture's labels can be read. For random crowds of ties, they're checked to be in order,
  apart and inside the picture, with letters as wide as DejaVu Sans's digits.
- Rounding factors down, the rest of the report, the drawings, including the verdict in the picture,
  and that the picture never replaces the frame's file.

## What's checked at run time
Indexes, and a few facts such as that a layout which has just stood still stands, are checked as the
program runs. If one is false, it stops with exit code 101.
