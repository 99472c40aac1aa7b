# scaffold-ties

A tall scaffold usually fails by bowing sideways, long before its tubes crush. This command is for the
engineer who has to decide where to tie one to the wall. You describe a plane frame of tubes, with its
couplers, its loads and the places where the wall can take a tie. The command finds the load at which
the frame buckles, and adds ties where they raise it most, until the frame is as safe as you require.

- The **buckling factor** is the number by which every load, including the tubes' weight and the wind,
  would have to be multiplied to buckle the frame. You say what factor you require.
- A **tie** anchors one point of the frame to the wall, and resists both a pull and a push. It can go
  only at a point that you permit. A set of ties is a **layout**, and it **passes** if it gives the
  required factor.
- A layout is **tolerant** if it passes, and still gives that factor with any one of its ties missing.

This is elastic buckling in one plane, under the loads that you give, and it isn't a design to any
code. Read the [limits](#limits) before you rely on a report.

## A first run
The file examples/independent.txt describes a scaffold that has one tie, at its top:

    # A section through an independent scaffold, 16 m tall, with a lift every 2 m.
    # Points are x,y in metres. x runs out from the wall, and y runs up.
    require 3

    section steel diameter 48.3 wall 4 modulus 210 mass 4.37

    tube inner   steel 0.3,0 0.3,16
    tube outer   steel 1.5,0 1.5,16
    tube transom steel 0.3,2 1.5,2   repeat 8 by 0,2

    coupler transom inner stiffness 15
    coupler transom outer stiffness 15
    coupler transom outer stiffness 2 at 1.5,6   # this one is worn

    base inner 0.3,0
    base outer 1.5,0

    deck transom 0.3,14 1.5,14 down 5   repeat 2 by 0,2
    wind outer   1.5,0  1.5,16 out 0.2

    # Windows leave nothing to tie to at 8 m.
    tie-point inner 0.3,2  stiffness 800   repeat 3 by 0,2
    tie-point inner 0.3,10 stiffness 800   repeat 4 by 0,2
    tie 0.3,16

From the top of the project, build the command and run it on that file:

    stet build
    tmp/main examples/independent.txt

The frame's factor is only 0.987 as it's described, so the command adds three ties. It prints this
report, whose last table is cut short here:

    PASSES with 4 ties: the buckling factor is 3.762, and 3 is required.
    Not tolerant of a missing tie: without the tie at 0.3,16 the factor is 1.683.

    The buckled shape, exaggerated, with the wall on the left:
    |====⠸⡉⠉⠉⠉⠉⠉⠙⡄    tie at 0.3,16
    |     ⠱⡀     ⠘⡄
    |      ⢣      ⠱⡀
    |      ⠈⡏⠉⠉⠉⠉⠉⠉⢇
    |       ⢱      ⢸
    |       ⡜      ⢸
    |      ⢠⠋⠉⠉⠉⠉⠉⢉⠇
    |     ⢀⠎      ⡜
    |    ⢀⠎      ⡜
    |===⢀⠎⠉⠉⠉⠉⠉⠉⡝     tie at 0.3,10
    |   ⡸      ⢰⠁
    |   ⡇      ⡎
    |   ⡏⠉⠉⠉⠉⠉⠉⢱
    |   ⢸      ⠸⡀
    |    ⡇      ⢣
    |====⢸⠉⠉⠉⠉⠉⠉⢹     tie at 0.3,6
    |    ⢸       ⡇
    |    ⢸      ⢰⠁
    |====⡜⠉⠉⠉⠉⠉⠉⢹     tie at 0.3,4
    |    ⡇      ⡇
    |   ⢸       ⡇
    |   ⢸⠉⠉⠉⠉⠉⠉⠉⡇
    |   ⠘⡄      ⡇
    |    ⡇      ⢣
    |    ⠈      ⠈

    Tie added at    Factor
    (as described)   0.987
    0.3,4            1.658
    0.3,10           2.587
    0.3,6            3.762

    Tie at          Pull kN  Leaning pull kN  Leaning push kN  Factor without it
    0.3,16  fitted     0.54             0.60             0.00              1.683
    0.3,10  added      1.16             1.20             0.00              2.343
    0.3,6   added      0.43             0.36             0.00              2.587
    0.3,4   added      0.74             0.82             0.00              2.089

    Tube     From    To      Compression kN  Moment kNm
    inner    0.3,0   0.3,2             7.06        0.17
    inner    0.3,2   0.3,4             6.93        0.17
    …

## Reading the report
The first line says whether the layout passes, and the second whether it's tolerant. After the drawing,
the tables give the ties in the order that they were added, the forces on each tie, and the forces in
each span. A span is the part of a tube between two neighbouring points where something acts on it.

- **Pull** and the tubes' forces are first-order, which means that they ignore how far the frame bends.
  They're for the loads as given. A negative pull is a push, and a negative compression is tension.
- **Leaning pull** and **Leaning push** are the greatest second-order pull and push on a tie, with the
  frame out of plumb either way. Each is 0.00 if the tie never gets that kind of force, and both say
  `buckled` if the frame buckles under the loads as given.
- A **warning** names each base that has to be held down, with the first-order force under the loads
  as given. If a missing tie would make that force greater, another names the worst such tie. A loss
  that leaves the frame free is skipped. Warnings change no verdict or exit code.

## Options and exit codes

    tmp/main examples/independent.txt --tolerant --svg tmp/shape.svg
    tmp/main golden/four_cases.txt --case storm-in

- `--tolerant` goes on adding ties until the layout is tolerant. The example then gets 7 ties.
- `--svg` also saves a picture of the buckled shape, drawn to scale. Each tie has a ring where it meets
  the frame, and a label with its place and its pull. The labels run down from the highest tie, with the
  smaller x first at one height. Each is level with its tie unless those above push it down, and the
  picture grows to hold them all.
- `--case` shows one of a file's [load cases](#load-cases).
- A `-` in place of the file's name reads the frame from standard input.

The **goal** is a layout that passes, or with `--tolerant`, one that's tolerant. The exit code is 0 if
the goal is met, and 1 if it isn't. It's 2 for bad input or a file that can't be read or written, and 3
if the frame can move freely, as one can that has only hinges for joints, and no brace or tie.

## Describing a frame
A file has a statement on each line, in any order. A point is `x,y` in metres, to the millimetre. x
runs out from the wall, and y runs up. Tubes may share a name.

A `#` starts a comment where it begins a word: first on its line, or after white space. Anywhere else
it's an ordinary character, so `bay#2` is a name, and `20#heavy` is a bad number.

| Statement | Meaning |
|-|-|
| `require 3` | The safety factor to reach |
| `section steel diameter 48.3 wall 4 modulus 210 mass 4.37` | A kind of tube, in mm, mm, GPa and kg/m. A modulus above 1000 is refused, even if no tube uses it |
| `tube inner steel 0.3,0 0.3,16` | A straight, continuous tube named `inner` |
| `coupler transom inner stiffness 15` | A coupler wherever a `transom` meets or crosses an `inner`, in kNm/rad. 0 is a hinge. Add `at 0.3,6` for just one. Tubes with no coupler aren't joined. |
| `base inner 0.3,0` | A pinned foot. Add `stiffness 20`, in kNm/rad, if it resists turning |
| `deck transom 0.3,16 1.5,16 down 5` | An even load along a tube, in kN/m |
| `wind outer 1.5,0 1.5,16 out 0.2` | The same, away from the wall, or toward it if negative |
| `load outer 1.5,16 down 2 out 0.3` | A point load, in kN. Either part may be left out |
| `tie-point inner 0.3,2 stiffness 800` | A place where the wall can take a tie, and that tie's stiffness in kN/m |
| `tie 0.3,16` | A tie that's already fitted, at a tie-point |
| `tie-spacing 4` | The [greatest gap](#tie-spacing) between ties, in metres of height. It's optional, more than 0 and at most 1000, to the millimetre |
| `lean 1 in 200` | How far out of plumb the frame may be. This is the default |
| `case storm-in work 0.25 gale -1` | A load case, with a multiplier for each group of loads that acts. Add `require 2` for a factor of its own |

`repeat 8 by 0,2` at the end of a line makes 8 of it, each 2 m higher. Repeats can be chained.

`coupler a b`, with different names, is refused if at a point that it applies to, an `a` meets two
tubes named `b` that aren't spliced there. Splice them with a `coupler b b` line, anywhere in the
file, and they share one coupler to the `a`. Or write `coupler b a`, and each gets its own. Or name
them differently.

## Tie spacing
With a `tie-spacing` line, a layout passes only if no gap is longer than that. Only heights count. The
gaps run from the lowest base, through each fitted or added tie above it, to the highest end of any
tube. With a tie missing, only the factor matters.

Before it searches for the best ties, the command works up from the lowest base. Wherever a gap is too
long, it adds a tie as high as the spacing allows, at the smaller x if there's a choice, and goes on
from there. These ties go in even if the factor is enough without them, and are never taken back. The
search starts from that layout. This is the table for golden/spaced_then_searched.txt, which has a tie
fitted at 6 m:

    Tie added at    Factor
    (as described)   3.054
    0.3,4            3.535  for spacing
    0.3,10           6.285  for spacing
    0.3,12           9.585

If the permitted points are too far apart, the layout FAILS whatever its factor, and the command exits
with code 1. The other gaps are still closed, the search still looks for the factor, and the report
names each gap that's left. The scaffold of the first run has no tie point at 8 m, so it says this for
`tie-spacing 3`:

    The gap from 6 m up to 10 m is longer than the tie spacing of 3 m.

## Load cases
Give each wind direction and each deck loading a case of its own, and one layout is found for them all.
A `deck`, `wind` or `load` line may end with `group NAME`, before any `repeat`, and a `case` line says
how much of each group acts:

    deck tr 0.3,8 1.5,8 down 4 group work repeat 2 by 0,2
    wind std 1.5,0 1.5,10 out 0.8 group gale
    case working work 1 gale 0.25
    case storm-in work 0.25 gale -1 require 2

A multiplier may be 0 or negative. A group that a case doesn't list is at 0 there, but still divides
tubes into spans. The tubes' weight and ungrouped loads act once in every case, so `case bare` is
valid. The file's `require` is still needed, and is each case's default.

Every group has to be listed by some case, and none can be named `require`. Cases need different
names, and can't list a group twice, or one that has no loads. A multiplied load has to be 0 or one
that a line could give, so a deck can't be turned upward.

A layout that keeps any `tie-spacing` passes if every case reaches its required factor, and is
tolerant if they also do with each tie missing. Its **margin** is the least, over the cases, of the
factor divided by the required one. That case **governs**, even if another's factor is lower. The
search compares layouts by their margins, and a layout's factor is always its governing case's. These
are parts of the report on golden/four_cases.txt:

    PASSES with 3 ties: the buckling factor is 3.023, and 3 is required in case working.
    Not tolerant of a missing tie: without the tie at 0.3,6 the factor is 2.019 in case working.
    Warning: without the tie at 0.3,6, the base at 0.3,0 has to be held down against 4.69 kN in case storm-out.
    …

    Case       Factor  Required
    working     3.023         3  passes
    loading     5.287         4  passes
    …

- The drawing and the picture are of the governing case.
- The warnings, and the tables of ties and tubes, give the greatest forces of any case, and name that
  case. A table has `-` for the case beside 0.00 or `moves freely`, and `buckled` outranks any force.
  Forces are compared as they're printed, and of equally bad cases the first in the file is named.
- The table of ties has no **Pull**. A span's **Compression** and **Tension** are the greatest of the
  cases' positive and negative compressions, each of which is at the end with the larger force.
- `--case NAME` draws that case on the same layout, and gives its own tables of ties and tubes, in the
  form for a file without cases. The rest of the report and the exit code don't change.

## How the ties are chosen
The search adds one tie at a time. It tries every free tie point and takes the best, and it stops once
the goal's factors are reached.

If a required factor is out of reach, the search goes on until every permitted point has a tie. A tie
can lower the factor, by drawing wind into a brace. So if the fully tied layout falls short of a
factor, the last ties may be taken back. The report and the picture are then of the layout with the
highest margin that the search went through, or the last of equally good ones. If that's an earlier
one, the report also gives the fully tied factor. The exit code is 1 either way, even if the earlier
layout passes.

## Limits
These can make a frame look safer than it is:
- **Tubes aren't checked for crushing,** nor couplers for slip or anchors for strength, and the report
  doesn't say so. A short tube can pass while it's far beyond its yield stress.
- **The picture's pulls are for one case, so they aren't for choosing anchors.** They're first-order,
  and the case that governs buckling needn't be the windy one. For golden/four_cases.txt the picture
  gives 1.38 kN for a tie that takes 5.75 kN in a storm. Use the report's table of ties.
- **Pulls are with every tie in place, and can double with one missing.** The report doesn't give those
  forces, even for a layout that it calls tolerant.
- **At a splice, the order of the tubes decides which one a coupler holds.** It's the first in the
  file, and the report doesn't say which that was. If the splice is a hinge, swapping two `tube` lines
  can more than double the factor. To choose, name the tubes differently.
- **A lone carriage return doesn't end a line, or a comment.** Only LF or CR LF does. So a load that
  follows a comment and a lone CR is part of that comment, and is left out.
- A frame that would tip over can pass, be tolerant and exit with 0, since the analysis holds its bases
  down. Only a warning says so, and a script that reads just the exit code misses it.
- Any tie counts for the spacing, however soft it is, and even on a tube that isn't joined to the rest.
- A leaning pull or push can be a little low where a span's compression varies along it, as it does
  under the tube's weight. One was 8% low. Loads of 0 that cut the spans shorter bring it closer.
- A span that's in compression at one end and in tension at the other shows only the larger force.
- A run that's refused leaves any earlier picture as it was, so that may still say PASSES.
- Crossings that round to the same millimetre are analysed as one joint, which can give a higher factor
  than the exact crossings would.
- The allowance for rounding is an estimate. A compression that's too slight to tell from rounding can
  be called unlimited, if the frame would stand with it at a million times the required factor.

These err on the safe side:
- The search finds the best next tie, and not always the fewest ties. It takes back only its last ones,
  and tries no other removals or swaps. So a layout that it never went through may meet the goal when
  the reported one doesn't, or meet it with fewer ties.
- A span's greatest compression is used for its whole length. So a long span that's loaded mainly by
  its own weight is rated low, a bare pole at a third of its real factor.
- A frame that's free as described, with just its fitted ties, is refused, even if a tie would hold it.
  That's before any tie for spacing is tried.
- A frame that's so nearly free that rounding could spoil its factor is refused like a free one. A few
  very short spans don't make it so, but a run of them that's over 50 mm long can, such as 200 tie
  points 1 mm apart.

A scaffold 100 m tall takes about a second, and a frame of 20 bays and 25 lifts about 8 seconds. One
of 40 bays and 40 lifts takes 3 minutes. Each load case takes up to about as long again. A slight slope
or rake makes little difference.

## What's proved
**The verdicts and the exit code are proved to follow from the solver's factors. That those factors are
right is only tested.** The proofs cover every run that finishes without a panic, and a file without
cases counts as one case.

- The report says PASSES exactly when the layout's own ties give every case its required factor, and
  leave no gap longer than the spacing. If any case falls short, the one that governs does.
- It says Tolerant exactly when the layout passes, has a tie, and still reaches those factors with each
  tie removed in turn. A frame that passes without `--tolerant` never gets a failing layout with it.
- After a report, the exit code is 0 if the goal is met, and otherwise 1. A refused frame, or a picture
  that can't be saved, gives 2 or more. If the solver finds that the frame as described can move
  freely, the code is 3, and no report or picture is made.
- Every tie is at a permitted point, no two are at one point, and the fitted ties are kept.
- The ties for spacing come first, from the bottom up, and are never taken back. A file with no
  `tie-spacing` gets none. The spacing is broken only if it would be with every permitted point tied.
- After those, no tie is added once the goal's factors are reached, and the search gives up only after
  it has tied every point. Ties are taken back only if the fully tied layout falls short of a factor,
  and the exit code is then 1. If any layout that the search went through, with its ties for spacing
  in, reached every required factor, so does the one that's reported.
- Of the forces that were worked out, the greatest over the cases is picked, and so is the missing tie
  that lifts each base most. Gathering those forces and printing them are only tested.
- A finite factor above 0 is one at which the solver's own test finds the frame stable. A factor is
  "unlimited" exactly when the solver finds no span in compression, and that test finds the frame
  stable at a million times the required factor. The test itself isn't proved right.

Indexes, and a few facts such as that a layout which has just stood still stands, are checked as the
program runs. If one is false, it panics, and stops with exit code 101.

## What's only tested
**That a factor is never too high, that the forces are right, and that a frame is refused just when it
can move freely, are tested and not proved.**

- Factors are compared with Euler's, Winter's and Greenhill's results, and on random scaffolds with a
  separate finite element analysis. Other tests try huge loads, 1 mm spans and frames that are all but
  free.
- Forces, pulls and warnings are compared with the finite elements, and reactions have to balance the
  loads. Leaning forces are compared with textbook cases, and with the elements only on weightless
  frames.
- Whether a frame moves freely is compared with an exact model of rigid bars.
- That each new tie or backup is the best one, and that the best layout is kept when ties are taken
  back, are checked by trying every choice. The ties for spacing, and the gaps that are named, are
  compared with a plain climb up the frame.
- Each load case is compared with a file of its own that's multiplied by hand. The governing case has
  to be the first with the least margin, and each greatest force the greatest that `--case` shows.
- Reading the file is tried on random frames, with their lines in any order and their tubes spliced.
- A frame that slopes or rakes is timed against its level, plumb twin.
- The picture's labels are checked to be in order, apart and inside it, with letters as wide as DejaVu
  Sans's digits. Rounding factors down, the rest of the report and the drawings, the picture's verdict,
  and that the picture never replaces the frame's file are only tested too.

## Working on the code
`stet prove --thorough` and then `stet test --thorough --scripts` check a change. NOTES.md has the
rules that must always hold, and the finer ones that this page leaves out. A run goes through src/ in
this order:

1. description.stet reads the file, and couplers.stet works out which tubes are held together.
2. model.stet makes the frame into spans and springs. Each span has its exact stiffness under axial
   force (beam.stet), so there's no mesh to refine. Joints that are a few millimetres apart are measured
   from one another (datums.stet), so that rounding in a very short span doesn't spoil the rest. The
   solver works up a tall frame and along a wide one, which keeps its matrix narrow (sweep.stet).
3. statics.stet finds the forces, and buckling.stet finds the lowest eigenvalue, by bisection on
   whether the frame's stiffness is positive definite. scaffold.stet does that for each case, and
   compares margins.
4. ties.stet is the search. It starts from the ties that spacing.stet asks for, chooses each new one by
   ranking.stet, records it in history.stet, and takes its verdicts from rating.stet.
5. results.stet solves the chosen layout, which report.stet puts into words and svg.stet draws.

The tests of whole runs are in main.tests, random_runs.tests and labels.tests. The slow models that the
tests compare with, such as reference.tests and linkage.tests, are kept apart from the code on purpose,
so that one slip can't change both.
