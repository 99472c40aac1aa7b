# Reviews

## 2027-01-09, after `tie-spacing`
One small bug was found. No wrong PASSES or Tolerant, no panic and no lost file was seen.

### What was tried
- About 25,000 random scaffolds against a separate finite element program, with braces, uneven bases,
  load cases, spacings and `--tolerant`. It checked factors, pulls, compressions, warnings, gaps, the
  ties for spacing and, on weightless frames, each choice of the search. Only the leaning forces of
  frames with weight differed (question 5).
- About 100,000 random heaps of tubes, from 1 mm to 300 m, with numbers at their limits. None
  panicked, printed NaN, or passed without `--tolerant` and was refused with it.
- Odd spacings, numbers, names and line ends, the report as input, a full disk, and `--svg` onto the
  frame's file through links and standard input.
- Scaffolds with 200 to 300 tie points, including ones whose goal is out of reach. The slowest took 21 s.

### Bug: the search can choose a tie that fails over one that passes
It's minor. The two margins have to be within a millionth, and the cost is a spare tie.

    require 3
    section q diameter 48.3 wall 4 modulus 210 mass 0
    tube p q 0,0 0,4
    base p 0,0 stiffness 20
    load p 0,4 down 2
    tie-point p 0,4 stiffness 0.937785
    tie-point p 0,3 stiffness 2.191489

- Right answer: PASSES with 1 tie, at 0,3. Adding `tie 0,3` shows that it passes alone, at 3.000, and
  0,4 alone fails, at 2.999. NOTES.md says that a layout which fails "is never as good as one that
  passes", and rule 3 puts each tie where it raises the margin most.
- The program adds 0,4 and then 0,3, and says `PASSES with 2 ties`.

### For the owner to decide
README.md or NOTES.md allows each of these, but each could hurt a user. The worst are first.

1. **Should a pass warn of crushing?** A steel 48.3 x 4 tube, 1 m tall, tied at 0.5 m and 1 m (100000
   kN/m) and carrying 400 kN, PASSES at 2.853 for `require 2`. That's 720 MPa under the load as given.
   Only README.md says that crushing isn't checked, and the report doesn't.
2. **Should a frame that would tip over exit with 0?** golden/tipping_tower.txt is called Tolerant,
   though without its tie a base has to be held down against 1.11 kN. There's a warning, but a script
   that reads the exit code misses it.
3. **Should the order of lines decide which side of a hinged splice a coupler holds?** This gives
   4.255, and 1.863 with the two `tube s` lines swapped. Nothing in the report says which was taken.

       require 1
       section q diameter 48.3 wall 4 modulus 210 mass 0
       tube s q 0,0 0,2 repeat 2 by 1.2,0
       tube s q 0,2 0,4 repeat 2 by 1.2,0
       tube t q 0,2 1.2,2 repeat 2 by 0,2
       coupler s s stiffness 0
       coupler t s stiffness 15
       base s 0,0 stiffness 5 repeat 2 by 1.2,0
       deck t 0,4 1.2,4 down 2

4. **Should any tie count for the spacing?** examples/independent.txt FAILS with `tie-spacing 3`. It
   PASSES once there's a tie point at 8 m on a separate post that isn't joined to the scaffold, or one
   with a stiffness of 0.000001.
5. **Is it all right that a leaning force can be a little low?** Using a span's greatest compression
   errs on the safe side for the factor, but not always for a tie. Here the push at 0,2.7 is 1.02 kN.
   The finite elements give 1.11, and so does the program if loads of 0 cut the spans to 0.1 m.

       require 2
       section q diameter 48.3 wall 4 modulus 210 mass 4.37
       tube s q 0,0.5 0,9.1
       tube s q 0.7,-0.4 0.7,9.1
       tube t q -0.1,2.7 0.8,2.7 repeat 3 by 0,2.7
       coupler t s stiffness 2
       base s 0,0.5
       base s 0.7,-0.4
       deck t 0,2.7 0.7,2.7 down 4
       deck t 0.25,8.1 0.7,8.1 down 9
       wind s 0.7,-0.4 0.7,9.1 out -2
       tie-point s 0.7,2.7 stiffness 20 repeat 2 by 0,2.7
       tie-point s 0,2.7 stiffness 20
       tie 0,2.7
       tie 0.7,2.7 repeat 2 by 0,2.7

6. **Should a span show both its compression and its tension?** A tube from 0,0 to 3,3 with a base at
   each end and `deck … down 2` has 3 kN of each. With a case, its Tension is 0.00.
7. **Should a lone carriage return end a comment?** `# note`, a CR with no LF, and then
   `load outer 1.5,16 down 50` at the end of examples/independent.txt PASSES at 3.762, since the load
   is part of the comment. With an LF it FAILS at 1.246. A file with only CRs is refused.

These err on the safe side:
- A bare steel pole 10 m tall, with a fixed base, FAILS at 1.664. Cut into spans of 0.1 m, it gets 5.207.
- With 200 tie points 1 mm apart and no fitted tie, examples/independent.txt is refused as free.
- With hinges for couplers and no fitted tie, it's refused too, before any tie for spacing is tried.

Merged crossings were tried on four frames, against copies 40 times the size. The factor was at most
0.03% higher, and once far lower.

## 2027-01-09, a second look
This one looked where the review above didn't. Two small bugs were found, and neither changes a verdict.
No wrong factor, wrong force, panic or lost frame file was seen. The bug and questions above still stand.

### What was tried
- 3,000 random weightless scaffolds with three cases each, many of them raking, with their lines
  shuffled and tubes written from either end. One case's moments, tube forces, factor and drawn shape
  were checked against a new finite element program. Each greatest force and its case were checked
  against `--case`. All agreed.
- Six pictures were looked at, by a rough renderer that shows text as boxes. Case names with markup,
  control characters and Chinese all gave well-formed pictures.
- Options in any order, repeated or empty. Pipes, devices, folders, links and odd names as either file.
- The example cut short at every byte, given twice, and in UTF-16. Which tube a refusal names as loose.
- The time taken by frames that aren't square to the grid, against the same frames plumb and level.

### Bug: a slight slope or rake makes a large frame 10 to 19 times as slow
This birdcage stands on ground that falls 1 mm in each bay:

    require 2.5
    section steel diameter 48.3 wall 4 modulus 210 mass 4.37
    tube standard steel 0,0 0,21 repeat 101 by 2,-0.001
    tube ledger steel 0,2 200,2 repeat 10 by 0,2
    coupler ledger standard stiffness 15
    base standard 0,0 repeat 101 by 2,-0.001
    deck ledger 0,20 200,20 down 3
    tie-point standard 0,2 stiffness 2000 repeat 10 by 0,2

- Right answer: a report in seconds. With 0 for each `-0.001`, the frame has the same tubes, joints and
  tie points, and takes 2 s, or 6 s with `--tolerant`.
- The program takes 40 s, or 104 s with `--tolerant`.

A tall scaffold that rakes 1 in 200 does the same:

    require 3
    section steel diameter 48.3 wall 4 modulus 210 mass 4.37
    tube standard steel 0.3,0 0.8,100 repeat 4 by 1.2,0
    tube transom steel 0.31,2 3.91,2 repeat 50 by 0.01,2
    coupler transom standard stiffness 15
    base standard 0.3,0 repeat 4 by 1.2,0
    deck transom 0.8,100 4.4,100 down 5
    tie-point standard 0.31,2 stiffness 800 repeat 50 by 0.01,2

- Right answer: about the time of the plumb one, which is 1.5 s, or 5 s with `--tolerant`. It gets as
  many ties, and a factor within 0.001. README.md gives about a second for a scaffold 100 m tall.
- The program takes 15 s, or 51 s with `--tolerant`.

### Bug: in the picture, the labels of two ties at one height are printed on top of each other
Run this with `--tolerant --svg shape.svg`. Two points at one height are allowed, and the search ties both.

    require 3
    section q diameter 48.3 wall 4 modulus 210 mass 4.37
    tube s q 0.3,0 0.3,8 repeat 2 by 1.2,0
    tube t q 0.3,2 1.5,2 repeat 4 by 0,2
    coupler t s stiffness 15
    base s 0.3,0 repeat 2 by 1.2,0
    deck t 0.3,8 1.5,8 down 5
    wind s 1.5,0 1.5,8 out 0.8
    tie-point s 0.3,4 stiffness 800 repeat 2 by 1.2,0

- Right answer: a picture in which both ties' places and pulls can be read. The drawing in the report
  manages it, with `tie at 0.3,4 and 1.5,4`.
- The program puts the two labels a tenth of a pixel apart, so the digits that differ overprint. The
  ties' lines coincide too, and a layout that needs both to be tolerant looks as if it has one.

      <text x="232.6" y="400.4">added tie at 0.3,4, pull 2.77 kN</text>
      <text x="232.6" y="400.5">added tie at 1.5,4, pull 2.78 kN</text>

### For the owner to decide
README.md or NOTES.md allows each of these, but each could hurt a user. They're numbered on from those
above, and the worst are first.

8. **Should the picture give each tie's greatest pull?** It gives the pull in the case that governs
   buckling, which needn't be the windy one. For golden/four_cases.txt it says `added tie at 0.3,6, pull
   1.38 kN`, where the report has 5.75 kN in storm-out. An anchor chosen from the picture is too weak.
9. **Should the report give the pulls with a tie missing?** It gives the factor and the force on the
   bases for each loss, but not what the other ties then carry. For golden/four_cases.txt with
   `--tolerant`, the tie at 0.3,4 is listed at 1.60 kN. Without the one at 0.3,2 it carries 3.22 kN.
10. **Should a `#` inside a word start a comment?** Add `case bay#2 work 3 bricks 2` to
    golden/four_cases.txt, and it PASSES at 3.023, with a case `bay` that has none of those loads.
    Named `bay2`, the case FAILS at 2.207.
11. **Should a modulus that no material has be refused?** Steel is often given as 210000, in MPa. With
    that for 210, examples/independent.txt PASSES with 1 tie at 191.400, where it needs 4.
12. **Should a refusal say that an earlier picture is still there?** If a frame is edited so that it
    moves freely, and run again with the same `--svg`, it exits with 3 and the picture still says PASSES.

## Since those reviews
The three bugs are fixed, and so are questions 10 and 11. The owner has decided that the other questions
and findings stay as they are, and README.md lists them under Limits.
